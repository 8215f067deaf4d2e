// Lines up two snapshots, row by row. Each column comes from one snapshot, and adds up to its
// total.
import graph
import ./processes { Id }
import ./snapshot { Count, Kind, Region, Snapshot, bytes_in }

// Anonymous regions that are smaller than this share one row for each process, and those that
// several processes have share another.
const small_region = 1 << 20
const small_label = "small anonymous regions"

pub data Row { label: Text, highest: Int = 0, other: Int = 0 }

pub data Comparison { processes: List<Row>, kinds: List<Row>, regions: List<Row> }

// One region, with its size in the column of the snapshot that it came from.
data Entry {
  owner: Id,
  owner_name: Text,
  region: Region,
  is_highest: Bool,
  highest: Int,
  other: Int,
}

fn Entry.owner_label(self) -> Text { "{@owner_name} ({@owner.pid})" }

pub spec fn adds_up(rows: [Row], highest: Int, other: Int) -> Bool {
  rows.sum(row => row.highest) == highest and rows.sum(row => row.other) == other
}

spec fn highest_of(entries: [Entry]) -> Int { entries.sum(entry => entry.highest) }

spec fn other_of(entries: [Entry]) -> Int { entries.sum(entry => entry.other) }

spec fn highest_in(groups: [List<Entry>]) -> Int { groups.sum(group => highest_of(group)) }

spec fn other_in(groups: [List<Entry>]) -> Int { groups.sum(group => other_of(group)) }

// Lists at most `top` processes and regions, and then one row for the rest.
pub fn compare(highest: Snapshot, other: Snapshot, count: Count, top: Size) -> Comparison {
  // In each table, a column adds up to its own moment, whatever the other moment holds.
  claim adds_up(result.processes, bytes_in(highest), bytes_in(other))
  claim adds_up(result.kinds, bytes_in(highest), bytes_in(other))
  claim adds_up(result.regions, bytes_in(highest), bytes_in(other))

  entries = entries_of(highest, is_highest: true) + entries_of(other, is_highest: false)
  var processes = List<Row>(), kinds = List<Row>()
  by_process = grouped(entries, entry => entry.owner)
  for at, own in by_process {
    invariant adds_up(processes, highest_in(by_process[..at]), other_in(by_process[..at]))

    processes.push(total(own[0].owner_label(), own))
  }

  regions = if by_process.size == 1 {
    region_rows(entries, "")
  } else if count == :once {
    joint_rows(entries)
  } else {
    rows_by_process(entries)
  }

  by_kind = grouped(entries, entry => entry.region.kind)
  for at, alike in by_kind {
    invariant adds_up(kinds, highest_in(by_kind[..at]), other_in(by_kind[..at]))

    kinds.push(total(alike[0].region.kind.title, alike))
  }

  Comparison {
    processes: largest(processes, top),
    kinds: largest(kinds, Kind.all.size),
    regions: largest(regions, top),
  }
}

fn entries_of(moment: Snapshot, is_highest: Bool) -> List<Entry> {
  claim highest_of(result) == if is_highest { bytes_in(moment) } else { 0 }
  claim other_of(result) == if is_highest { 0 } else { bytes_in(moment) }

  moment.processes.flat_map(process => process.regions.map(region => Entry {
    owner: process.id,
    owner_name: process.name,
    region,
    is_highest,
    highest: if is_highest { region.counted() } else { 0 },
    other: if is_highest { 0 } else { region.counted() },
  }))
}

// No group is empty.
fn grouped<K: Key + Copy>(entries: [Entry], key: fn(Entry) -> K) -> List<List<Entry>> {
  claim highest_in(result) == highest_of(entries) and other_in(result) == other_of(entries)

  var groups = Map<K, List<Entry>>()
  for at, entry in entries {
    invariant highest_in(groups.values()) == highest_of(entries[..at])
    invariant other_in(groups.values()) == other_of(entries[..at])

    groups.get_or_insert(key(entry), []).push(entry)
  }

  groups.values()
}

fn total(label: Str, entries: [Entry]) -> Row {
  claim result.highest == highest_of(entries) and result.other == other_of(entries)

  Row {
    label,
    highest: entries.sum(entry => entry.highest),
    other: entries.sum(entry => entry.other),
  }
}

// One row for each region that several processes have. The rest are listed by process.
fn joint_rows(entries: [Entry]) -> List<Row> {
  claim adds_up(result, highest_of(entries), other_of(entries))

  var rows = List<Row>(), small = List<Entry>(), unshared = List<Entry>()
  regions = same_regions(entries)
  for at, same in regions {
    invariant adds_up(
      rows,
      highest_in(regions[..at]) - highest_of(small) - highest_of(unshared),
      other_in(regions[..at]) - other_of(small) - other_of(unshared),
    )

    users = users_of(same)
    if users < 2 {
      unshared.extend(same)
    } else if is_small(same) {
      small.extend(same)
    } else {
      rows.push(total("{users} processes: {label_of(same[0].region)}", same))
    }
  }

  if not small.is_empty() {
    rows.push(total("{users_of(small)} processes: {small_label}", small))
  }

  rows + rows_by_process(unshared)
}

// Each process's regions are lined up between the columns, and then joined with those of other
// processes. No group is empty.
fn same_regions(entries: [Entry]) -> List<List<Entry>> {
  claim highest_in(result) == highest_of(entries) and other_in(result) == other_of(entries)

  var pieces = List<List<Entry>>()
  by_name = grouped(entries, entry => (entry.owner, copy entry.region.name))
  for at, alike in by_name {
    invariant highest_in(pieces) == highest_in(by_name[..at])
    invariant other_in(pieces) == other_in(by_name[..at])

    if alike[0].region.name.is_empty() {
      pieces.append(overlapping(alike))
    } else {
      pieces.push(alike)
    }
  }

  var joined = List.filled(pieces.size, List<Entry>())
  leaders = first_of_same(pieces)
  for at, piece in pieces {
    invariant highest_in(joined) == highest_in(pieces[..at])
    invariant other_in(joined) == other_in(pieces[..at])

    joined[leaders[at]].extend(piece)
  }

  joined.filter(same => not same.is_empty())
}

// For each piece, the index of the first one that's of the same region.
fn first_of_same(pieces: [List<Entry>]) -> List<Size> {
  var sets = graph.UnionFind.new(), first_with = Map<Landmark, Size>()
  for at, piece in pieces {
    for landmark in piece.flat_map(entry => landmarks(entry.region)) {
      _ = sets.union(at, first_with.get_or_insert(landmark, at))
    }
  }

  List.filled_by(pieces.size, at => sets.find(at))
}

// Regions of two processes are the same if they have one of these in common.
data Landmark { name: Text, start: u64? = none, end: u64? = none }

// An inherited region may have grown at one end. Overlap wouldn't do, since a parent and its
// workers put their own new regions at the same addresses, right beside it.
fn landmarks(region: Region) -> List<Landmark> {
  Region { kind, name, start, end, .. } = region
  match kind {
    :file | :shared | :kernel => [Landmark { name }]
    :anonymous | :heap | :stack => [Landmark { name, start }, Landmark { name, end }]
    :unreadable => []
  }
}

// The larger number of processes from the two columns.
fn users_of(entries: [Entry]) -> Int {
  var in_highest = Set<Id>(), in_other = Set<Id>()
  for entry in entries {
    edit column = if entry.is_highest { in_highest } else { in_other }
    column.add(entry.owner)
  }

  max(in_highest.size, in_other.size)
}

fn rows_by_process(entries: [Entry]) -> List<Row> {
  claim adds_up(result, highest_of(entries), other_of(entries))

  var rows = List<Row>()
  by_process = grouped(entries, entry => entry.owner)
  for at, own in by_process {
    invariant adds_up(rows, highest_in(by_process[..at]), other_in(by_process[..at]))

    rows.append(region_rows(own, "{own[0].owner_label()}: "))
  }

  rows
}

// The rows for the regions of one process.
fn region_rows(entries: [Entry], prefix: Str) -> List<Row> {
  claim adds_up(result, highest_of(entries), other_of(entries))

  var rows = List<Row>(), small = List<Entry>()
  by_name = grouped(entries, entry => copy entry.region.name)
  for at, alike in by_name {
    invariant adds_up(
      rows,
      highest_in(by_name[..at]) - highest_of(small),
      other_in(by_name[..at]) - other_of(small),
    )

    name = alike[0].region.name
    if not name.is_empty() {
      rows.push(total("{prefix}{name}", alike))
      continue
    }

    clusters = overlapping(alike)
    for done, cluster in clusters {
      invariant adds_up(
        rows,
        highest_in(by_name[..at]) + highest_in(clusters[..done]) - highest_of(small),
        other_in(by_name[..at]) + other_in(clusters[..done]) - other_of(small),
      )

      if is_small(cluster) {
        small.extend(cluster)
      } else {
        rows.push(total("{prefix}{label_of(cluster[0].region)}", cluster))
      }
    }
  }

  if not small.is_empty() { rows.push(total("{prefix}{small_label}", small)) }
  rows
}

fn label_of(region: Region) -> Text {
  if not region.name.is_empty() { return region.name }
  place = if region.kind == :anonymous { " at 0x{region.start.hex(1)}" } else { "" }
  "{region.kind.title}{place}"
}

// `entries` are all of one region.
fn is_small(entries: [Entry]) -> Bool {
  Region { kind, name, .. } = entries[0].region
  size = max(entries.sum(entry => entry.highest), entries.sum(entry => entry.other))
  kind == :anonymous and name.is_empty() and size < small_region
}

// A region with no name is recognized by its addresses. The kernel merges neighbors, so it may have
// grown at either end.
fn overlapping(entries: [Entry]) -> List<List<Entry>> {
  claim highest_in(result) == highest_of(entries) and other_in(result) == other_of(entries)

  var clusters = List<List<Entry>>(), end: u64 = 0
  in_order = entries.sorted_by(each => each.region.start)
  for at, entry in in_order {
    invariant highest_in(clusters) == highest_of(in_order[..at])
    invariant other_in(clusters) == other_of(in_order[..at])

    if edit clusters.last() is some(cluster) and entry.region.start < max(end, 1) {
      cluster.push(entry)
    } else {
      clusters.push([entry])
    }

    end = max(end, entry.region.end)
  }

  clusters
}

fn largest(take rows: List<Row>, top: Size) -> List<Row> {
  claim adds_up(result, (old rows).sum(row => row.highest), (old rows).sum(row => row.other))

  rows.sort_by(row => -max(row.highest, row.other))
  if rows.size > top {
    rest = rows.split_off(top)
    rows.push(Row {
      label: rest.size.with_noun("other", "others"),
      highest: rest.sum(row => row.highest),
      other: rest.sum(row => row.other),
    })
  }

  rows
}
