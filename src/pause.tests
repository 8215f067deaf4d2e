import sim
import ./fakes { FakeProcess, FakeProcesses, Quirk, mib }

// Each process takes one of those before it as its parent.
fn family(shape: [(Quirk, u8)]) -> FakeProcesses {
  var all = List<FakeProcess>()
  for at, (quirk, choice) in shape {
    parent = if at == 0 { 1 } else { 100 + choice % at }
    all.push(FakeProcess { pid: 100 + at, parent, resident: Size((at + 1) * mib), quirk })
  }

  FakeProcesses { all }
}

type Shape = List<(Quirk, u8)> where it.size <= 8

test "whatever the processes do, all are resumed, and a snapshot is of one moment" (shape: Shape) {
  var fake = family(shape)
  taken = with Processes = edit fake {
    take_snapshot(each(Count.all)).snapshot catch _ { none }
  }

  expect not fake.is_any_held() and not fake.was_stop_seen_by_parent
  expect not fake.was_signal_seen_by_tracer

  // A process that somebody else stopped stays so.
  for at, (quirk, _) in shape { expect fake.all[at].quirk == quirk }

  is_spoiled = fake.all.any(process => {
    process.quirk is :replaced_while_read | :fails_when_read
      or (process.quirk is :never_stops | :resumed_while_read and not fake.is_stop_harmful(process))
  })

  expect (taken is none) == (is_spoiled or shape.is_empty())
  if taken is some(moment) {
    expect not fake.was_read_in_motion
    expect moment.total() == fake.all.sum(process => process.resident)
    for at, process in fake.all {
      expect (moment.processes[at].regions[0].kind == :unreadable) == process.quirk.goes_unstopped()
    }
  }
}

test "wherever a write is waiting, no stop cuts it short" (shape: Shape) {
  var fake = family(shape)
  with Processes = edit fake {
    _ = take_snapshot(each(Count.all)) catch _ {}
  }

  expect not fake.was_write_cut_short
}

// Where a process goes once it has been started, and what becomes of it.
type Move = stays | own_group | own_session | joins_latest_group
type Fate = ordinary | slow_to_stop | writing | traced | ending | orphaned
type Groups = List<(u8, Move, Fate)> where it.size <= 6

test "a pause never leaves a stopped group to a parent that may end" (groups: Groups) {
  var all: List<FakeProcess> = [FakeProcess { pid: 100, group: 100, session: 100, resident: mib }]
  for (choice, move, fate) in groups {
    (pid, parent) = (100 + all.size, copy all[choice % all.size])
    latest = all.last_where(other => other.session == parent.session and other.group == other.pid)
    all.push(FakeProcess {
      pid,
      parent: if fate == :orphaned { 1 } else { parent.pid },
      group: match move {
        :stays => parent.group
        :own_group | :own_session => pid
        :joins_latest_group => latest?.group else panic("a session has a leader")
      },
      session: if move == :own_session { pid } else { parent.session },
      resident: mib,
      quirk: Quirk.from_name(fate.name) else :ordinary,
      is_ending: fate == :ending,
      ends: if fate == :ending { Clock.monotonic() + 30ms } else { none },
    })
  }

  var fake = FakeProcesses { all }
  taken = with Processes = edit fake { take_snapshot(each(Count.all)).snapshot }
  expect not fake.was_hangup_risked and not fake.is_any_held()
  expect taken?.total() == all.count(process => not process.is_ending) * mib
}

test "a writer keeps its regions if its memory holds still, or soon does" {
  sim.set_max_delay(0ms)
  start = Clock.monotonic()
  climb_ms = each(0, 15, 200)
  changes = List.filled_by(climb_ms + 1, ms => (start + ms * 1ms, Size((ms + 1) * mib)))
  all = [FakeProcess { pid: 100, changes, quirk: :writing }]
  with Processes = FakeProcesses { all, smaps_time: 2ms } {
    taken = take_snapshot(each(Count.all)).snapshot else panic("nothing spoils it")
    expect Processes.stop never called
    expect taken.processes[0].regions[0].kind == if climb_ms < 25 { :heap } else { :unreadable }
    if climb_ms < 25 { expect taken.total() == (climb_ms + 1) * mib }
  }
}

test "a writer that goes on climbing is stopped once its write is over, so its grid counts once" {
  sim.set_max_delay(0ms)
  start = Clock.monotonic()
  var fake = family([(:ordinary, 0), (:writing, 0)])
  for edit process in fake.all { process.grid = 1 << 20 }
  fake.all[1].changes = List.filled_by(200, ms => (start + ms * 1ms, Size((ms + 2) * mib)))
  fake.all[1].write_ends = start + 10ms
  fake.smaps_time = 2ms
  taken = with Processes = edit fake { take_snapshot(:once).snapshot }
  expect taken?.total() == fake.all[1].resident
  expect not fake.was_write_cut_short and not fake.is_any_held()
}

test "parents stop first and resume last"
    with Processes = family([(:ordinary, 0), (:ordinary, 0)]) {
  expect take_snapshot(each(Count.all)).snapshot is not none

  // One round for each generation, one to find them at rest, and a list on each side of the
  // reading.
  expect Processes.list.calls.size == 5
  expect Processes.stop.calls.map(call => call.args.id.pid) == [100, 101]
  expect Processes.resume.calls.map(call => call.args.id.pid) == [101, 100]
}

test "an echo is expected from a parent, unless somebody else has stopped it" {
  quirk: Quirk = each(:ordinary, :writing, :already_stopped)
  with Processes = family([(quirk, 0), (:ordinary, 0)]) {
    _ = take_snapshot(each(Count.all))
    expect Processes.expect_echo.calls.map(call => call.args.parent.pid)
      == if quirk == :already_stopped { [] } else { [100] }
  }
}

test "a failure is passed on after the resume" with Processes = family([(:fails_when_read, 0)]) {
  expect take_snapshot(each(Count.all)) fails io.Error { reason: :too_many, .. }
  expect not Processes.is_any_held()
}

test "another user's process counts with its total" with Processes = family([(:another_users, 0)]) {
  taken = take_snapshot(each(Count.all)).snapshot else panic("nothing spoils it")
  expect taken.processes[0].regions
    == [snapshot.Region { kind: :unreadable, resident: mib, proportional: mib }]
}

test "processes that go unstopped don't add up memory that they held in turn" {
  sim.set_max_delay(0ms)
  quirk: Quirk = each(:another_users, :traced)
  handover = Clock.monotonic() + each(0..200) * 1ms
  giver = FakeProcess { pid: 100, resident: 150 << 20, changes: [(handover, 0)], quirk }
  taker = FakeProcess { pid: 101, changes: [(handover, 150 << 20)], quirk }
  steady = FakeProcess { pid: 102, resident: 7 << 20, quirk }
  all: List<FakeProcess> = each([giver, steady, taker], [taker, steady, giver])
  with Processes = FakeProcesses { all, read_time: 10ms } {
    taken = take_snapshot(each(Count.all)).snapshot else panic("nothing spoils it")
    expect 7 * mib <= taken.total() <= 157 * mib and taken.quick_total == taken.total()
  }
}

test "memory that a traced child of vfork borrows is counted once" {
  var fake = family([(each(:held_by_tracer, :traced), 0)])
  fake.all.push(FakeProcess {
    pid: 101,
    parent: 100,
    resident: mib,
    mirrors_parent: true,
    quirk: :traced,
  })

  with Processes = take fake {
    expect take_snapshot(each(Count.all)).snapshot?.total() == mib
  }
}

test "memory that a vfork child borrows is counted once" {
  var fake = family([(:blocked, 0)])
  fake.all.push(FakeProcess { pid: 101, parent: 100, resident: mib, mirrors_parent: true })
  with Processes = take fake {
    expect take_snapshot(each(Count.all)).snapshot?.total() == mib
  }
}

test "twins count once, and keep their regions unless both are traced" {
  quirks: List<Quirk> = [each(:ordinary, :traced, :writing), each(:ordinary, :traced, :writing)]
  all = [
    FakeProcess { pid: 100, resident: mib, quirk: quirks[0] },
    FakeProcess {
      pid: 101,
      parent: 100,
      resident: mib,
      quirk: quirks[1],
      twin_of: fakes.id_of(100),
    },
  ]

  with Processes = FakeProcesses { all } {
    taken = take_snapshot(:once).snapshot else panic("nothing spoils it")
    expect taken.total() == mib and taken.quick_total == mib
    expect (taken.processes[0].regions[0].kind == :unreadable) == (quirks == [:traced, :traced])
  }
}

test "a child whose total isn't its parent's is counted, even if the parent is blocked" {
  var fake = family([(:blocked, 0)])
  fake.all.push(FakeProcess { pid: 101, parent: 100, resident: 2 * mib, mirrors_parent: true })
  with Processes = take fake {
    expect take_snapshot(each(Count.all)).snapshot?.total() == 3 * mib
  }
}

test "a forked child is counted, however much it looks like its parent" {
  var fake = family([(:ordinary, 0)])
  fake.all.push(FakeProcess { pid: 101, parent: 100, resident: mib, mirrors_parent: true })
  with Processes = take fake {
    expect take_snapshot(each(Count.all)).snapshot?.total() == 2 * mib
  }
}

test "a grid counts once or in each process, and whole in one that isn't readable" {
  var fake = family([(:ordinary, 0), (:ordinary, 0), (:ordinary, 0)])
  for edit process in fake.all { process.grid = 1 << 20 }
  fake.all.push(FakeProcess {
    pid: 103,
    resident: 4 << 20,
    grid: 1 << 20,
    quirk: each(:traced, :another_users),
  })

  (count, total): (Count, Int) = each((:once, 8 * mib), (:resident, 10 * mib))
  with Processes = take fake {
    taken = take_snapshot(count).snapshot else panic("nothing spoils it")
    expect 0 <= total - taken.total() < 3 and taken.quick_total == taken.total()
    expect taken.processes[3].counted() == 4 * mib and taken.resident() == 10 * mib
  }
}
