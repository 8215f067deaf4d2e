import sim
import tasks
import ./fakes { FakeProcess, FakeProcesses, Work, mib }
import ./processes { Processes }

const grid: Size = 300 << 20

// Times are in milliseconds from the start. It overwrites the grid for the middle half of its life.
data Worker { born: Int, life: Int, copies: Int = 0, is_churning: Bool = false }

fn pool_of(workers: [Worker]) -> FakeProcesses {
  sim.set_max_delay(0ms)
  start = Clock.monotonic()
  var all: List<FakeProcess> = [FakeProcess { pid: 100, resident: grid, grid }]
  for at, Worker { born, life, copies, is_churning } in workers {
    from = start + born * 1ms
    all.push(FakeProcess {
      pid: 101 + at,
      parent: 100,
      resident: grid,
      grid,
      born: from,
      ends: from + life * 1ms,
      overwriting: Work {
        from: from + life * 250us,
        length: life * 500us,
        bytes: Size(copies * mib),
      },
      churning: if is_churning {
        Work { from, length: life * 1ms, bytes: Size(life * mib) }
      } else {
        none
      },
    })
  }

  FakeProcesses { all, smaps_time: 2ms }
}

// A sample, with the true total from when it began.
data Seen { ms: Int, total: Int, truth: Int }

fn sample_for(length: Duration, edit fake: FakeProcesses, count: Count = :once) -> List<Seen> {
  var sampler = Sampler.new(count), seen = List<Seen>()
  while sampler.now() < length {
    (ms, truth) = (sampler.now().ms(), fake.true_total())
    with Processes = edit fake {
      members = processes.members()
      seen.push(Seen { ms, total: sampler.total(members), truth })
      _ = tasks.sleep(sampler.interval(members, is_alert: false))
    }
  }

  seen
}

test "forks, exits and memory that's freed at once leave the total level" {
  is_churning = each(false, true)
  (step, life) = (each(1, 4, 30), each(15, 300))
  var fake = pool_of(List.filled_by(8, at => Worker { born: 20 + at * step, life, is_churning }))
  expect sample_for(600ms, edit fake).all(sample => sample.total == grid)
}

test "counted as resident, a fork adds a whole process" {
  var fake = pool_of([Worker { born: 20, life: 100 }])
  expect sample_for(200ms, edit fake, :resident).map(sample => sample.total).max() == 2 * grid
}

// When it's born, how long it lives, how much it overwrites and whether it churns.
type Drawn = List<(u8, u8, u8, Bool)> where it.size <= 4

test "a sample is never above the truth, nor below the largest process" (drawn: Drawn) {
  var fake = pool_of(drawn.map(((born, life, copies, is_churning)) => {
    Worker { born, life: Int(life) + 1, copies, is_churning }
  }))

  fake.outsider = Work { from: Clock.monotonic(), length: 500ms, bytes: 900 << 20 }
  fake.has_machine_counters = each(true, false)
  for sample in sample_for(520ms, edit fake) { expect grid <= sample.total <= sample.truth }
}

// After so many milliseconds, a worker maps this file in place of its last, and has so many MiB of
// its own beside the grid.
data Turn { wait: u8, file: u8, mesh: u8 }
type Turns = List<Turn> where it.size <= 4
type Mappers = List<Turns> where 1 <= it.size <= 3

fn mapping_pool(mappers: [Turns]) -> FakeProcesses {
  var fake = pool_of(List.filled(mappers.size, Worker { born: 0, life: 9999 }))
  fake.all[0].remaps = [(Clock.monotonic(), 1)]
  for at, turns in mappers {
    edit worker = fake.all[at + 1]
    var time = Clock.monotonic()
    for Turn { wait, file, mesh } in turns {
      time += Int(wait) * 1ms
      worker.remaps.push((time, [2, 1, 3, 1, 0, 7][file % 6]))
      worker.changes.push((time, Size(grid + Int(mesh) * mib)))
    }
  }

  fake
}

test "however workers map files and drop them, a sample is never above the truth" (
  mappers: Mappers,
) {
  var fake = mapping_pool(mappers)
  fake.outsider = Work { from: Clock.monotonic(), length: 1s, bytes: each(0, 900 << 20) }
  fake.has_machine_counters = each(true, false)
  for sample in sample_for(1050ms, edit fake) { expect sample.total <= sample.truth }
}

test "a swap of files that the counters don't show is soon followed, up or down" {
  wait = each(100, 155, 210)
  var fake = mapping_pool(List.filled_by(3, at => {
    own = Turn { wait: u8(wait), file: u8(at + 2), mesh: 0 }
    common = Turn { wait: u8(wait), file: 1, mesh: 50 }
    [Turn { ..common, wait: 0 }, own, common, own]
  }))

  for sample in sample_for(4 * wait * 1ms, edit fake) {
    if sample.ms % wait >= 60 { expect 0 <= sample.truth - sample.total < sample.truth / 20 }
  }
}

test "overwriting is followed as it goes on, even amid other faults" {
  var fake = pool_of(List.filled(8, Worker {
    born: each(20, 150),
    life: 400,
    copies: 100,
    is_churning: each(false, true),
  }))

  fake.outsider = Work { from: Clock.monotonic(), length: 1s, bytes: each(0, 2000 << 20) }
  for sample in sample_for(800ms, edit fake) {
    expect 0 <= sample.truth - sample.total < sample.truth / 20
  }
}

test "without the machine's counters, overwritten pages are seen soon after the overwriting stops" {
  var fake = pool_of(List.filled(8, Worker { born: each(20, 150, 333), life: 400, copies: 100 }))
  fake.has_machine_counters = false
  seen = sample_for(800ms, edit fake)
  top = seen.first_where(sample => sample.truth == 1100 * mib) else panic("it holds for 100 ms")
  expect seen.any(sample => sample.total >= 1099 * mib and sample.ms <= top.ms + 40)
}

test "a process that a pause couldn't read counts whole" {
  var fake = pool_of([Worker { born: 0, life: 999 }, Worker { born: 0, life: 999 }])
  fake.all[2].quirk = :traced
  expect sample_for(100ms, edit fake).last()?.total == 2 * grid
}

test "a lone process is read and sampled alike under either count" with Processes = pool_of([]) {
  var sampler = Sampler.new(each(Count.all))
  members = processes.members()
  expect sampler.total(members) == grid
  expect Processes.usage never called and Processes.smaps never called
  expect sampler.interval(members, is_alert: true) == 1ms
    and sampler.interval(members, is_alert: false) == 10ms
}

test "readings take a small part of the time, however often there's doubt" {
  life = each(80, 200)
  var fake = pool_of(List.filled_by(200, at => Worker { born: at * 25, life, copies: 50 }))
  _ = sample_for(5s, edit fake)
  expect fake.time_in_smaps < 5s / 12
}

test "a reading that's cut short when the parent is left alone still counts as time spent" {
  var fake = pool_of(List.filled_by(100, at => Worker { born: at * 50, life: 25 }))
  fake.smaps_time = 30ms
  _ = sample_for(5s, edit fake)
  expect fake.time_in_smaps < 5s / 12
}
