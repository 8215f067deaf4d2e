import ./curve { Point }
import ./fakes { capture_of, id_of, mib }
import ./processes { Member }
import ./sharing
import ./snapshot { ProcessMemory, Region }

// A run of six seconds that's usually at 40 MiB.
fn run_of(take captures: List<Capture>, top: Int, mark: Int) -> Run {
  pauses = captures.map(_ => 2ms)
  var record = Record { length: 6s, samples: 700, kernel_mark: Size(mark * mib), pauses, captures }
  record.levels.add(40 << 20, 6s)
  for (time, total) in [(0s, 40), (3s, top), (4s, 40)] {
    record.curve.add(Point { time, bytes: Size(total * mib) })
  }

  Run {
    command_line: "convert\nnorth.dem",
    ending: :exited(0),
    allowance: 3,
    count: :resident,
    record,
  }
}

test "the whole report" {
  run = run_of([capture_of(1s, [40]), capture_of(3.5s, [290, 10])], top: 400, mark: 400)
  expect text(run, 8) == """
    peak: convert north.dem
    It ran for 6.00 s, was sampled 700 times, and exited with 0.
    There was no earlier run to aim by.
    Pauses: 2 of 3 allowed, 4.0 ms in all, and 2.0 ms at the longest.

     400.0 MiB │                              ██████████
               │                              ██████████
               │                              ██████████
               │                              ██████████
               │▄▄▄▄▄▄▄▄▄▄▄▄▄▄▄▄▄▄▄▄▄▄▄▄▄▄▄▄▄▄██████████▄▄▄▄▄▄▄▄▄▄▄▄▄▄▄▄▄▄▄▄
               └──────────T────────────────────────H──────────────────────── 6.00 s

    Highest capture (H): 300.0 MiB at 3.50 s.
    Typical capture (T): 40.0 MiB at 1.00 s.
    Kernel's high-water mark: 400.0 MiB. Missed: 100.0 MiB (25.0%).

      Highest   Typical      Change  Processes
    290.0 MiB  40.0 MiB  +250.0 MiB  job (100)
     10.0 MiB         -   +10.0 MiB  job (101)
    300.0 MiB  40.0 MiB  +260.0 MiB  total
    150.0 MiB  20.0 MiB  +130.0 MiB  total, dividing each shared page among its users

      Highest   Typical      Change  Kinds
    300.0 MiB  40.0 MiB  +260.0 MiB  heap

      Highest   Typical      Change  Regions
    290.0 MiB  40.0 MiB  +250.0 MiB  job (100): [heap]
     10.0 MiB         -   +10.0 MiB  job (101): [heap]

    """
}

// A parent and its workers, which have nothing but one grid of 300 MiB.
fn pool_of(time: Duration, size: Int) -> Capture {
  grid = Region {
    kind: :anonymous,
    start: 0x7f000000,
    end: 0x7f000000 + (300 << 20),
    resident: 300 << 20,
    proportional: Size(300 * mib / size),
    shared: if size > 1 { 300 << 20 } else { 0 },
  }

  all = List.filled_by(size, at => ProcessMemory {
    id: id_of(100 + at),
    name: "job",
    regions: [grid],
  })

  Capture {
    time,
    reason: :crest,
    snapshot: Snapshot { processes: sharing.count_once(all), quick_total: 300 << 20 },
  }
}

test "counted once, a pool's grid is divided among it, and sharing isn't another moment" {
  report = text(Run { ..run_of([pool_of(3s, 3)], top: 300, mark: 400), count: :once }, 8)
  expect report.contains("Highest capture (H): 300.0 MiB") and report.contains("Missed: 100.0 MiB")
  expect report.contains("""
    100.0 MiB  job (102)
    300.0 MiB  total
    900.0 MiB  total, counting shared pages in every process
    """)

  reached = text(Run { ..run_of([pool_of(3s, 3)], top: 300, mark: 300), count: :once }, 8)
  expect reached.contains("It doesn't beat the capture.") and not reached.contains("another moment")
}

test "with no capture, all of the mark is missed" {
  var run = run_of([], top: 400, mark: 400)
  run.record.pauses.push(500ms)
  report = text(run, 8)
  expect report.contains("1 gave no reading")
  expect report.ends_with(
    "Nothing was captured.\nKernel's high-water mark: 400.0 MiB. Missed: 400.0 MiB (100.0%).\n"
  )
}

test "a miss is reported even where the mark doesn't show it" {
  report = text(run_of([capture_of(3s, [200, 200])], top: 600, mark: 300), 8)
  expect report.contains("It doesn't beat the capture.")
  expect report.contains(
    "That process peaked at another moment: none in the capture is over 200.0 MiB."
  )
  expect report.contains("the processes together reached about 600.0 MiB at 3.00 s.")
}

test "a capture that isn't typical isn't called that" {
  report = text(run_of([capture_of(1s, [200]), capture_of(3s, [400])], top: 400, mark: 400), 8)
  expect report.contains("No capture is typical of the usual level, 40.0 MiB.")
  expect report.contains("Other") and not report.contains("Typical")
}

test "a process's name can't control the terminal" {
  var capture = capture_of(3s, [400])
  capture.snapshot.processes[0].name = "\u{1b}[2J"
  var run = run_of([capture], top: 400, mark: 400)
  run.command_line = "\u{1b}[2J"
  run.record.mark_owner = "\u{1b}[2J"
  expect not text(run, 8).contains("\u{1b}")
}

// Sizes in MiB. A total stays below 1 GiB, so that it's printed exactly.
type Sizes = List<u8> where 1 <= it.size <= 4
type Moments = List<Sizes> where 1 <= it.size <= 4
type Mark = Int where 1 <= it <= 1023
type Top = Int where 0 <= it <= 4

// Reads the sizes at the start of a table's line, in MiB.
fn sizes_on(line: Str) -> List<Int> {
  cells = line.split_text("  ").map(part => part.trim()).filter(part => not part.is_empty())
  cells.filter_map(part => if part == "-" {
    0
  } else {
    part.strip_suffix(".0 MiB")?.parse_digits(10)
  })
}

fn column_total(lines: [Str], column: Int) -> Int { lines.sum(line => sizes_on(line)[column]) }

test "the printed columns add up to the moments named, and the miss makes up the mark" (
  moments: Moments,
  mark: Mark,
  top: Top,
) {
  // Each capture's time, in seconds, is its index.
  captures =
    List.filled_by(moments.size, at => capture_of(at * 1s, moments[at].map(each => Int(each))))
  totals = moments.map(sizes => sizes.sum(each => Int(each)))
  highest = totals.max() else panic("there's a moment")
  [_, _, summary, processes, kinds, regions] = text(run_of(captures, top: mark, mark), top)
      .split_text("\n\n")
      .map(part => copy part)
    else panic("it has six parts")

  expect summary.contains("Missed") == (mark > highest)
  if mark > highest { expect summary.contains("Missed: {mark - highest}.0 MiB (") }

  // The summary names the highest moment, and then any other, by their times.
  named = summary.split_text(" at ").list()[1..].filter_map(rest => rest.cut('.').0.to_int())
  expect totals[named[0]] == highest
  for column, at in named.first_items(if processes.contains("Change") { 2 } else { 1 }) {
    for part in [processes, kinds, regions] {
      rows = part.lines()[1..].filter(line => not line.contains("total"))
      expect column_total(rows, column) == totals[at]
    }

    expect column_total(processes.lines().filter(line => line.ends_with("total")), column)
      == totals[at]
  }
}

// Each has a name and a mark in MiB, and their pids begin at 100.
fn programs_of(marks: [(Str, Int)]) -> Programs {
  var sampled = Programs.new()
  for at, (name, mark) in marks {
    sampled.add([
      Member { id: id_of(100 + at), parent: 1, name, resident: 1, mark: Size(mark * mib) },
    ])
  }

  sampled
}

test "the largest program comes first, and ties go by name" {
  sampled = programs_of([("sh", 2), ("xz", 200), ("python3", 413), ("dd", 200)])
  expect program_list(sampled, each(4, 8)) == """
    python3 (102) peaked at 413.0 MiB.
    dd (103) peaked at 200.0 MiB.
    xz (101) peaked at 200.0 MiB.
    sh (100) peaked at 2.0 MiB.

    """
}

test "the rest of the programs get the highest of their figures, and not their sum" {
  sampled = programs_of([("a", 29), ("b", 31), ("c", 30), ("d", 40)])
  expect program_list(sampled, 0) == "4 others peaked at 40.0 MiB.\n"
  expect program_list(sampled, 1) == "d (103) peaked at 40.0 MiB.\n3 others peaked at 31.0 MiB.\n"
  expect program_list(sampled, 3).ends_with("30.0 MiB.\n1 other peaked at 29.0 MiB.\n")
}

expect program_list(Programs.new(), each(0, 8)) == "No program was sampled.\n"

test "a program's name is printed as in Processes" {
  name = each("", " a  b", "a\nb\t", "\u{1b}[2J", "a\u{200e}b", "\u{202e}é")
  var capture = capture_of(3s, [400])
  capture.snapshot.processes[0].name = name
  [line] = program_list(programs_of([(name, 400)]), 8).lines().map(only => copy only)
    else panic("it's one line")
  label = line.strip_suffix(" peaked at 400.0 MiB.") else panic("it ends with its figure")
  expect text(run_of([capture], top: 400, mark: 400), 8).contains("400.0 MiB  {label}\n")
}

// Sightings of processes, each with a choice of name and of mark. There are few, to make ties.
type Sightings = List<(u8, u8)> where 1 <= it.size <= 12

test "the list of programs matches a plain model" (sightings: Sightings, top: Top) {
  names: List<Str> = ["awk", "dd", "python3", "sh", "xz"]
  seen = sightings.map(((name, mark)) => (names[name % 5], Int(mark % 4) + 1))
  var lines = List<Text>(), others = List<Int>()
  for mark in reverse 1..=4 {
    for name in names {
      at = seen.find((name, mark)) else continue
      if seen.any(other => other.0 == name and other.1 > mark) { continue }
      if lines.size < top {
        lines.push("{name} ({100 + at}) peaked at {mark}.0 MiB.\n")
      } else {
        others.push(mark)
      }
    }
  }

  if others.max() is some(mark) {
    lines.push(
      "{others.size} other{if others.size > 1 { "s" } else { "" }} peaked at {mark}.0 MiB.\n"
    )
  }

  expect program_list(programs_of(seen), top) == lines.join("")
}
