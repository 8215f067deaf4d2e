import ./fakes { id_of, mib }
import ./snapshot { ProcessMemory }

fn moment_of(processes: [(Int, List<Region>)]) -> Snapshot {
  Snapshot {
    processes: processes.map(((pid, regions)) => ProcessMemory {
      id: id_of(pid),
      name: "job",
      regions,
    }),
    quick_total: 0,
  }
}

fn block(start: u64, end: u64, resident: Size) -> Region {
  Region { kind: :anonymous, start, end, resident }
}

test "a region that grew downward keeps its row, and its neighbor has its own" {
  highest = moment_of([(100, [block(0x1000, 0x9000, 440 << 20), block(0x9000, 0xa000, 2 << 20)])])
  usual = moment_of([(100, [block(0x8000, 0x9000, 40 << 20), block(0xb000, 0xc000, 4096)])])
  expect compare(highest, usual, each(Count.all), 9).regions == [
    Row { label: "anonymous at 0x1000", highest: 440 * mib, other: 40 * mib },
    Row { label: "anonymous at 0x9000", highest: 2 * mib },
    Row { label: "small anonymous regions", other: 4096 },
  ]
}

test "a process that's in only one moment is in only that column" {
  heap = Region { kind: :heap, name: "[heap]", resident: 50 }
  compared =
    compare(moment_of([(100, [heap])]), moment_of([(101, [heap]), (102, [heap])]), :resident, 1)
  expect compared.processes
    == [Row { label: "job (100)", highest: 50 }, Row { label: "2 others", other: 100 }]
  expect compared.kinds == [Row { label: "heap", highest: 50, other: 100 }]
  expect compared.regions[0].label == "job (100): [heap]"
}

// A process's third of a grid of 300 MiB, with this much more that it has overwritten.
fn grid_with(copies: Int) -> Region {
  Region { ..block(0x1000, 0x9000, 300 << 20), elsewhere: Size((200 - copies) * mib) }
}

test "counted once, an inherited region is one row with its copies, beside the parent's" {
  pool = moment_of([(100, [grid_with(0)]), (101, [grid_with(10)]), (102, [grid_with(20)])])
  parent = moment_of([(100, [block(0x1000, 0x9000, 300 << 20)])])
  label = "3 processes: anonymous at 0x1000"
  expect compare(pool, parent, :once, 9).regions
    == [Row { label, highest: 330 * mib, other: 300 * mib }]
  expect compare(parent, pool, :once, 9).regions
    == [Row { label, highest: 300 * mib, other: 330 * mib }]
}

test "a worker's own block stays out of the grid's row, though the parent has had its addresses" {
  tile = block(0x800, 0x1000, 50 << 20)
  grown = Region { ..grid_with(0), start: 0xf00 }
  pool = moment_of([(100, [grown]), (101, [tile, grid_with(0)]), (102, [grid_with(0)])])
  mesh = moment_of([(100, [block(0x100, 0x9000, 900 << 20)])])
  expect compare(mesh, pool, :once, 9).regions == [
    Row { label: "3 processes: anonymous at 0x100", highest: 900 * mib, other: 300 * mib },
    Row { label: "job (101): anonymous at 0x800", other: 50 * mib },
  ]
}

test "a file is one row wherever it's mapped, and a heap only where it was inherited" {
  file = Region { kind: :file, name: "/north.dem", start: 0x1000, end: 0x2000, resident: 50 }
  heap = Region { kind: :heap, name: "[heap]", start: 0x3000, end: 0x4000, resident: 10 }
  stranger = [
    Region { ..file, start: 0x7000, end: 0x8000 },
    Region { ..heap, start: 0x5000, end: 0x6000 },
  ]
  moment = moment_of([
    (100, [file, heap, block(0, 1, 3)]),
    (101, [heap, block(0, 1, 4)]),
    (102, copy stranger[..]),
  ])
  expect compare(moment, moment_of([]), :once, 9).regions == [
    Row { label: "2 processes: /north.dem", highest: 100 },
    Row { label: "2 processes: [heap]", highest: 20 },
    Row { label: "job (102): [heap]", highest: 10 },
    Row { label: "2 processes: small anonymous regions", highest: 7 },
  ]
}

test "processes that aren't readable, or are in different moments, have no region in common" {
  hidden = Region { kind: :unreadable, resident: 50 }
  file = Region { kind: :file, name: "/north.dem", resident: 9 }
  highest = moment_of([(100, [hidden]), (101, [hidden]), (102, [file])])
  expect compare(highest, moment_of([(103, [file])]), :once, 9).regions.map(row => copy row.label)
    == [
      "job (100): not readable",
      "job (101): not readable",
      "job (102): /north.dem",
      "job (103): /north.dem",
    ]
}

// A process, a kind, whether it has a name, a start, a length and a size.
type Drawn = (Bool, Kind, Bool, u8, u8, u32)

fn drawn_moment(drawn: [Drawn]) -> Snapshot {
  moment_of(drawn.map(((is_second, kind, is_named, start, length, resident)) => {
    name = if is_named { "name{start % 3}" } else { "" }
    region = Region {
      kind,
      name,
      start,
      end: u64(start) + length,
      resident: Size(Int(resident) + length),
      elsewhere: length,
    }

    (if is_second { 101 } else { 100 }, List.filled(1, region))
  }))
}

test "every column adds up to its own moment" (first: List<Drawn>, second: List<Drawn>, top: u8) {
  compared = compare(drawn_moment(first), drawn_moment(second), each(Count.all), top % 6)
  for rows in [compared.processes, compared.kinds, compared.regions] {
    expect rows.sum(row => row.highest) == first.sum(drawn => Int(drawn.5))
    expect rows.sum(row => row.other) == second.sum(drawn => Int(drawn.5))
  }
}
