import ./fakes { id_of, mib }
import ./snapshot { ProcessMemory }

fn moment_of(processes: [(Int, List<Region>)]) -> Snapshot {
  Snapshot {
    processes: processes.map(((pid, regions)) => ProcessMemory {
      id: id_of(pid),
      name: "job",
      regions,
    }),
    quick_total: 0,
  }
}

fn block(start: u64, end: u64, resident: Size) -> Region {
  Region { kind: :anonymous, start, end, resident }
}

test "a region that grew downward keeps its row, and its neighbor has its own" {
  highest = moment_of([(100, [block(0x1000, 0x9000, 440 << 20), block(0x9000, 0xa000, 2 << 20)])])
  usual = moment_of([(100, [block(0x8000, 0x9000, 40 << 20), block(0xb000, 0xc000, 4096)])])
  expect compare(highest, usual, 9).regions == [
    Row { label: "anonymous at 0x1000", highest: 440 * mib, other: 40 * mib },
    Row { label: "anonymous at 0x9000", highest: 2 * mib },
    Row { label: "small anonymous regions", other: 4096 },
  ]
}

test "a process that's in only one moment is in only that column" {
  heap = Region { kind: :heap, name: "[heap]", resident: 50 }
  compared = compare(moment_of([(100, [heap])]), moment_of([(101, [heap]), (102, [heap])]), 1)
  expect compared.processes
    == [Row { label: "job (100)", highest: 50 }, Row { label: "2 others", other: 100 }]
  expect compared.kinds == [Row { label: "heap", highest: 50, other: 100 }]
  expect compared.regions[0].label == "job (100): [heap]"
}

// A process, a kind, whether it has a name, a start, a length and a size.
type Drawn = (Bool, Kind, Bool, u8, u8, u32)

fn drawn_moment(drawn: [Drawn]) -> Snapshot {
  moment_of(drawn.map(((is_second, kind, is_named, start, length, resident)) => {
    name = if is_named { "name{start % 3}" } else { "" }
    region = Region { kind, name, start, end: u64(start) + length, resident }
    (if is_second { 101 } else { 100 }, List.filled(1, region))
  }))
}

test "every column adds up to its own moment" (first: List<Drawn>, second: List<Drawn>, top: u8) {
  compared = compare(drawn_moment(first), drawn_moment(second), top % 6)
  for rows in [compared.processes, compared.kinds, compared.regions] {
    expect rows.sum(row => row.highest) == first.sum(drawn => Int(drawn.5))
    expect rows.sum(row => row.other) == second.sum(drawn => Int(drawn.5))
  }
}
