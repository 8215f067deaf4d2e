// Lines up two snapshots, row by row. Each column comes from one snapshot, and adds up to its
// total.
import ./processes { Id }
import ./snapshot { Kind, Region, Snapshot }

// Anonymous regions that are smaller than this share one row for each process.
const small_region = 1 << 20

pub data Row { label: Text, highest: Int = 0, other: Int = 0 }

pub data Comparison { processes: List<Row>, kinds: List<Row>, regions: List<Row> }

// One region, with its size in the column of the snapshot that it came from.
data Entry { owner: Id, owner_name: Text, region: Region, highest: Int, other: Int }

// Lists at most `top` processes and regions, and then one row for the rest.
pub fn compare(highest: Snapshot, other: Snapshot, top: Size) -> Comparison {
  entries = entries_of(highest, is_highest: true) + entries_of(other, is_highest: false)
  var processes = List<Row>(), regions = List<Row>(), kinds = List<Row>()
  by_process = entries.group_by(entry => entry.owner)
  for id, own in by_process {
    owner = "{own[0].owner_name} ({id.pid})"
    processes.push(total(owner, own))
    regions.append(region_rows(own, if by_process.size > 1 { "{owner}: " } else { "" }))
  }

  for kind, alike in entries.group_by(entry => entry.region.kind) {
    kinds.push(total(kind.title, alike))
  }

  Comparison {
    processes: largest(processes, top),
    kinds: largest(kinds, Kind.all.size),
    regions: largest(regions, top),
  }
}

fn entries_of(moment: Snapshot, is_highest: Bool) -> List<Entry> {
  moment.processes.flat_map(process => process.regions.map(region => Entry {
    owner: process.id,
    owner_name: process.name,
    region,
    highest: if is_highest { region.resident } else { 0 },
    other: if is_highest { 0 } else { region.resident },
  }))
}

fn total(label: Str, entries: [Entry]) -> Row {
  Row {
    label,
    highest: entries.sum(entry => entry.highest),
    other: entries.sum(entry => entry.other),
  }
}

// The rows for the regions of one process.
fn region_rows(entries: [Entry], prefix: Str) -> List<Row> {
  var rows = List<Row>(), small = List<Entry>()
  for name, alike in entries.group_by(entry => copy entry.region.name) {
    if not name.is_empty() {
      rows.push(total("{prefix}{name}", alike))
      continue
    }

    for cluster in overlapping(alike) {
      first = cluster[0].region
      place = if first.kind == :anonymous { " at 0x{first.start.hex(1)}" } else { "" }
      row = total("{prefix}{first.kind.title}{place}", cluster)
      if first.kind == :anonymous and max(row.highest, row.other) < small_region {
        small.extend(cluster)
      } else {
        rows.push(row)
      }
    }
  }

  if not small.is_empty() { rows.push(total("{prefix}small anonymous regions", small)) }
  rows
}

// A region with no name is recognized by its addresses. The kernel merges neighbors, so it may have
// grown at either end.
fn overlapping(entries: [Entry]) -> List<List<Entry>> {
  var clusters = List<List<Entry>>(), end: u64 = 0
  for entry in entries.sorted_by(each => each.region.start) {
    if edit clusters.last() is some(cluster) and entry.region.start < max(end, 1) {
      cluster.push(entry)
    } else {
      clusters.push([entry])
    }

    end = max(end, entry.region.end)
  }

  clusters
}

fn largest(take rows: List<Row>, top: Size) -> List<Row> {
  rows.sort_by(row => -max(row.highest, row.other))
  if rows.size > top {
    rest = rows.split_off(top)
    rows.push(Row {
      label: rest.size.with_noun("other", "others"),
      highest: rest.sum(row => row.highest),
      other: rest.sum(row => row.other),
    })
  }

  rows
}
