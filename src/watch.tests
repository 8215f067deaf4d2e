import sim
import tasks
import ./fakes { FakeProcess, FakeProcesses, Quirk, mib }

type Totals = List<u16> where it.size <= 6
type Allowance = Int where 0 <= it <= 4

test "pauses stay within the allowance, and each is resumed" (
  totals: Totals,
  allowance: Allowance,
) {
  quirk: Quirk = each(:ordinary, :never_stops)
  start = Clock.monotonic()
  changes = List.filled_by(totals.size, at => (start + at * 300ms, Size(Int(totals[at]) * mib)))
  with Processes = FakeProcesses { all: [FakeProcess { pid: 100, quirk, changes }] } {
    record = watch(allowance, each(Count.all), none, none, time => {
      _ = tasks.sleep(time)
      Clock.monotonic() - start < totals.size * 300ms
    })

    expect Processes.stop.calls.size == record.pauses.size <= allowance
    expect Processes.resume.calls.size == record.pauses.size
    expect record.captures.size == if quirk == :ordinary { record.pauses.size } else { 0 }
    if allowance > 0 and totals.any(total => total > 0) { expect record.pauses.size > 0 }
  }
}

// Watches, with no pauses, and returns the highest total on the curve.
fn highest_sampled(take fake: FakeProcesses, until: MonotonicTime) -> Size {
  record = with Processes = take fake {
    watch(0, each(Count.all), none, none, time => {
      _ = tasks.sleep(time)
      Clock.monotonic() < until
    })
  }

  record.curve.points.map(point => point.bytes).max() else 0
}

test "memory that one process frees as the next one takes its own isn't added" {
  handover = Clock.monotonic() + 5ms
  all = [
    FakeProcess { pid: 100, resident: 150 << 20, changes: [(handover, 0)] },
    FakeProcess { pid: 101, changes: [(handover, 150 << 20)] },
  ]

  expect highest_sampled(FakeProcesses { all, read_time: 10ms }, handover + 100ms) == 150 * mib
}

// A process holds one block for a while. Its times are in milliseconds.
data Holding { mebibytes: u8, from: u8, length: u8 }
type Holdings = List<Holding> where it.size <= 4

fn held_throughout(holdings: [Holding], from: Int, to: Int) -> Int {
  covering = holdings.filter(held => held.from <= from and to < Int(held.from) + held.length)
  covering.sum(held => Int(held.mebibytes) * mib)
}

test "however slowly it's read, a total was held at one moment, and a lasting one is seen" (
  holdings: Holdings,
) {
  // All the delay comes from `read_ms`, so that a sample's length is known.
  sim.set_max_delay(0ms)
  read_ms = each(0, 3, 10)
  start = Clock.monotonic()
  all = List.filled_by(holdings.size, at => {
    Holding { mebibytes, from, length } = holdings[at]
    taken = start + Int(from) * 1ms
    changes = [(taken, Size(Int(mebibytes) * mib)), (taken + Int(length) * 1ms, Size(0))]
    FakeProcess { pid: 100 + at, changes }
  })

  highest = highest_sampled(FakeProcesses { all, read_time: read_ms * 1ms }, start + 600ms)
  expect holdings.is_empty()
    or holdings.any(held => { highest <= held_throughout(holdings, held.from, held.from) })

  // This allows for a wait and two whole samples.
  lasting_ms = 10 + 4 * holdings.size * read_ms
  for held in holdings {
    expect highest >= held_throughout(holdings, held.from, held.from + lasting_ms)
  }
}

fn member(pid: Int, resident: Size, mark: Size) -> Member {
  Member { id: fakes.id_of(pid), parent: 1, name: "job", resident, mark }
}

fn Record.add_members(edit self, time: Duration, members: [Member]) {
  @add_sample(Sample { time, total: processes.total_resident(members) }, members)
}

test "the marks of two processes aren't added" {
  var record = Record {}
  record.add_members(10ms, [member(100, 300, 300), member(101, 10, 10)])
  record.add_members(20ms, [member(100, 10, 300), member(101, 400, 400)])
  expect record.kernel_mark == 400 and record.mark_owner == "job (101)"
  expect record.curve.points.map(point => point.bytes) == [310, 410]
}

test "a peak between two samples is put on the curve from the kernel's mark" {
  var record = Record {}
  record.add_members(10ms, [member(100, 40, 40)])
  record.add_members(20ms, [member(100, 40, 400)])
  record.add_members(30ms, [member(100, 40, 400)])
  record.finish(400)
  expect record.curve.points.map(point => point.bytes) == [40, 400, 40]
  record.finish(500)
  expect record.kernel_mark == 500 and record.curve.points.last()?.bytes == 40
  expect record.mark_owner is none
}

test "a final mark that's a little above the sampled one isn't drawn as a second peak" {
  var record = Record {}
  record.add_members(10ms, [member(100, 3, 3), member(101, 298, 298)])
  record.add_members(20ms, [member(100, 3, 3)])
  record.finish(300)
  expect record.kernel_mark == 300 and record.curve.points.last()?.bytes == 3
}

test "stages that peak in turn each keep their figure, and the final mark goes to neither" {
  start = Clock.monotonic()
  all = [
    FakeProcess { pid: 100, resident: 200 << 20, ends: start + 300ms },
    FakeProcess { pid: 101, resident: 400 << 20, born: start + 300ms },
  ]

  var record = with Processes = FakeProcesses { all } {
    watch(each(0, 10), each(Count.all), none, none, time => {
      _ = tasks.sleep(time)
      Clock.monotonic() < start + 600ms
    })
  }

  record.finish(500 << 20)
  expect record.programs.peaks.map((name, peak) => "{name} {peak.pid} {peak.mark / mib}")
    == ["job100 100 200", "job101 101 400"]
}
