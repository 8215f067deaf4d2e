// Lines up two snapshots, row by row. Each column comes from one snapshot, and adds up to its
// total.
import ./processes { Id }
import ./snapshot { Kind, Region, Snapshot, bytes_in }

// Anonymous regions that are smaller than this share one row for each process.
const small_region = 1 << 20

pub data Row { label: Text, highest: Int = 0, other: Int = 0 }

pub data Comparison { processes: List<Row>, kinds: List<Row>, regions: List<Row> }

// One region, with its size in the column of the snapshot that it came from.
data Entry { owner: Id, owner_name: Text, region: Region, highest: Int, other: Int }

pub spec fn adds_up(rows: [Row], highest: Int, other: Int) -> Bool {
  rows.sum(row => row.highest) == highest and rows.sum(row => row.other) == other
}

spec fn highest_of(entries: [Entry]) -> Int { entries.sum(entry => entry.highest) }

spec fn other_of(entries: [Entry]) -> Int { entries.sum(entry => entry.other) }

spec fn highest_in(groups: [List<Entry>]) -> Int { groups.sum(group => highest_of(group)) }

spec fn other_in(groups: [List<Entry>]) -> Int { groups.sum(group => other_of(group)) }

// Lists at most `top` processes and regions, and then one row for the rest.
pub fn compare(highest: Snapshot, other: Snapshot, top: Size) -> Comparison {
  // In each table, a column adds up to its own moment, whatever the other moment holds.
  claim adds_up(result.processes, bytes_in(highest), bytes_in(other))
  claim adds_up(result.kinds, bytes_in(highest), bytes_in(other))
  claim adds_up(result.regions, bytes_in(highest), bytes_in(other))

  entries = entries_of(highest, is_highest: true) + entries_of(other, is_highest: false)
  var processes = List<Row>(), regions = List<Row>(), kinds = List<Row>()
  by_process = grouped(entries, entry => entry.owner)
  for at, own in by_process {
    invariant adds_up(processes, highest_in(by_process[..at]), other_in(by_process[..at]))
    invariant adds_up(regions, highest_in(by_process[..at]), other_in(by_process[..at]))

    owner = "{own[0].owner_name} ({own[0].owner.pid})"
    processes.push(total(owner, own))
    regions.append(region_rows(own, if by_process.size > 1 { "{owner}: " } else { "" }))
  }

  by_kind = grouped(entries, entry => entry.region.kind)
  for at, alike in by_kind {
    invariant adds_up(kinds, highest_in(by_kind[..at]), other_in(by_kind[..at]))

    kinds.push(total(alike[0].region.kind.title, alike))
  }

  Comparison {
    processes: largest(processes, top),
    kinds: largest(kinds, Kind.all.size),
    regions: largest(regions, top),
  }
}

fn entries_of(moment: Snapshot, is_highest: Bool) -> List<Entry> {
  claim highest_of(result) == if is_highest { bytes_in(moment) } else { 0 }
  claim other_of(result) == if is_highest { 0 } else { bytes_in(moment) }

  moment.processes.flat_map(process => process.regions.map(region => Entry {
    owner: process.id,
    owner_name: process.name,
    region,
    highest: if is_highest { region.counted() } else { 0 },
    other: if is_highest { 0 } else { region.counted() },
  }))
}

// No group is empty.
fn grouped<K: Key + Copy>(entries: [Entry], key: fn(Entry) -> K) -> List<List<Entry>> {
  claim highest_in(result) == highest_of(entries) and other_in(result) == other_of(entries)

  var groups = Map<K, List<Entry>>()
  for at, entry in entries {
    invariant highest_in(groups.values()) == highest_of(entries[..at])
    invariant other_in(groups.values()) == other_of(entries[..at])

    groups.get_or_insert(key(entry), []).push(entry)
  }

  groups.values()
}

fn total(label: Str, entries: [Entry]) -> Row {
  claim result.highest == highest_of(entries) and result.other == other_of(entries)

  Row {
    label,
    highest: entries.sum(entry => entry.highest),
    other: entries.sum(entry => entry.other),
  }
}

// The rows for the regions of one process.
fn region_rows(entries: [Entry], prefix: Str) -> List<Row> {
  claim adds_up(result, highest_of(entries), other_of(entries))

  var rows = List<Row>(), small = List<Entry>()
  by_name = grouped(entries, entry => copy entry.region.name)
  for at, alike in by_name {
    invariant adds_up(
      rows,
      highest_in(by_name[..at]) - highest_of(small),
      other_in(by_name[..at]) - other_of(small),
    )

    name = alike[0].region.name
    if not name.is_empty() {
      rows.push(total("{prefix}{name}", alike))
      continue
    }

    clusters = overlapping(alike)
    for done, cluster in clusters {
      invariant adds_up(
        rows,
        highest_in(by_name[..at]) + highest_in(clusters[..done]) - highest_of(small),
        other_in(by_name[..at]) + other_in(clusters[..done]) - other_of(small),
      )

      first = cluster[0].region
      place = if first.kind == :anonymous { " at 0x{first.start.hex(1)}" } else { "" }
      row = total("{prefix}{first.kind.title}{place}", cluster)
      if first.kind == :anonymous and max(row.highest, row.other) < small_region {
        small.extend(cluster)
      } else {
        rows.push(row)
      }
    }
  }

  if not small.is_empty() { rows.push(total("{prefix}small anonymous regions", small)) }
  rows
}

// A region with no name is recognized by its addresses. The kernel merges neighbors, so it may have
// grown at either end.
fn overlapping(entries: [Entry]) -> List<List<Entry>> {
  claim highest_in(result) == highest_of(entries) and other_in(result) == other_of(entries)

  var clusters = List<List<Entry>>(), end: u64 = 0
  in_order = entries.sorted_by(each => each.region.start)
  for at, entry in in_order {
    invariant highest_in(clusters) == highest_of(in_order[..at])
    invariant other_in(clusters) == other_of(in_order[..at])

    if edit clusters.last() is some(cluster) and entry.region.start < max(end, 1) {
      cluster.push(entry)
    } else {
      clusters.push([entry])
    }

    end = max(end, entry.region.end)
  }

  clusters
}

fn largest(take rows: List<Row>, top: Size) -> List<Row> {
  claim adds_up(result, (old rows).sum(row => row.highest), (old rows).sum(row => row.other))

  rows.sort_by(row => -max(row.highest, row.other))
  if rows.size > top {
    rest = rows.split_off(top)
    rows.push(Row {
      label: rest.size.with_noun("other", "others"),
      highest: rest.sum(row => row.highest),
      other: rest.sum(row => row.other),
    })
  }

  rows
}
