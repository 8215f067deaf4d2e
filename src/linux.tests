import system { FakeDisk }
import ./fake_proc { FakeThread, add_process, input_inode }
import ./fakes { mib }

const own_pid = 50

with Fs, Disk, FileInfo, FileControl = FakeDisk.new()

test "a process is as active as its busiest thread, whichever that is" {
  states = [each("RSDTtZ".char_list()), each("RSDTtZ".char_list()), each("RDTZ".char_list())]
  add_process(100, own_pid, mib, states.map(state => FakeThread { state }))
  expect busiest_activity(100)
    == if states.has('R') or states.has('S') {
      :running
    } else if states.has('D') {
      :blocked
    } else if states.has('T') or states.has('t') {
      :stopped
    } else {
      :ended
    }
}

test "a process is traced if any of its threads is" {
  tracers = [each(0, 70), each(0, 70), each(0, 7)]
  add_process(100, own_pid, mib, tracers.map(tracer => FakeThread { tracer }))
  expect has_traced_thread(100) == tracers.any(tracer => tracer != 0)
  expect not has_traced_thread(101)
}

test "a write is found in any thread, and one that's hidden and asleep may be in one" {
  (thread, expected): (FakeThread, Writes) = each(
    (FakeThread { call: 1 }, :waiting),
    (FakeThread { call: none }, :waiting),
    (FakeThread { call: 7 }, :running([])),
    (FakeThread { call: none, state: 'Z' }, :running([])),
    (FakeThread { call: none, state: 'R' }, :running([1100])),
    (FakeThread { state: 'R' }, :running([1100])),
  )

  add_process(100, own_pid, mib, [FakeThread {}, thread, FakeThread {}])
  expect find_writes(100, "x86_64") == expected
}

test "a process that has gone has ended, and has no regions" {
  expect busiest_activity(100) == :ended and read_smaps(100).is_empty()
}

// For each process, a choice of its parent among those before it, and of the thread that started
// it.
type Tree = List<(u8, u8)> where it.size <= 6

test "each descendant is listed once, after its parent, whichever thread started it" (tree: Tree) {
  // Pids fall, as they do when they wrap around. The first is this program's.
  pids = List.filled_by(tree.size + 1, at => own_pid - at)
  var families = pids.map(_ => List.filled(3, FakeThread {}))
  var parents: List<Int> = [1]
  for at, (parent, thread) in tree {
    families[parent % (at + 1)][thread % 3].children.push(pids[at + 1])
    parents.push(pids[parent % (at + 1)])
  }

  for at, pid in pids { add_process(pid, parents[at], mib << at, families[at]) }
  found = walk(own_pid, [])
  expect found.sorted_by(member => -member.id.pid) == List.filled_by(tree.size, at => Member {
    id: Id { pid: pids[at + 1], start_time: pids[at + 1] },
    parent: parents[at + 1],
    name: "job",
    resident: Size(mib << (at + 1)),
    mark: Size(mib << (at + 2)),
  })

  for at, member in found {
    expect member.parent == own_pid or found[..at].any(other => other.id.pid == member.parent)
  }
}

fn walked_pids(outsiders: [Id]) -> List<Int> {
  walk(own_pid, outsiders).map(member => member.id.pid)
}

test "a process that gets a new parent during the walk is listed once" {
  add_process(own_pid, 1, mib, [FakeThread { children: [100, 101] }])
  add_process(100, own_pid, mib, [FakeThread { children: [101] }])
  add_process(101, own_pid, 8 * mib, [FakeThread {}])
  expect walked_pids([]) == [100, 101]
}

test "an outsider is left out with its children, but not a later process that has its pid" {
  add_process(own_pid, 1, mib, [FakeThread { children: [100] }])
  add_process(100, own_pid, mib, [FakeThread { children: [101] }])
  add_process(101, 100, 8 * mib, [FakeThread {}])
  expect walked_pids([Id { pid: 100, start_time: 100 }]).is_empty()
  expect walked_pids([Id { pid: 100, start_time: 99 }]) == [100, 101]
}

test "the keeper's children are listed, but not it, nor those of a later process that has its pid" {
  add_process(own_pid, 1, mib, [FakeThread { children: [60, 101] }])
  add_process(60, own_pid, mib, [FakeThread { children: [100] }])
  add_process(100, 60, mib, [FakeThread {}])
  add_process(101, own_pid, mib, [FakeThread {}])
  outsiders = [Id { pid: 60, start_time: 60 }]
  for (start_time, expected) in [(60, 2), (59, 1)] {
    found = walk(own_pid, outsiders, Id { pid: 60, start_time }).map(member => member.id.pid)
    expect found == [100, 101].last_items(expected)
  }
}

test "the child of an anchor that was killed isn't taken for one of the command's orphans" {
  add_process(own_pid, 1, mib, [FakeThread { children: [62, 100] }])
  add_process(62, own_pid, mib, [FakeThread { group: 60 }])
  add_process(100, own_pid, mib, [FakeThread { group: each(9, 100) }])
  anchor = Id { pid: 60, start_time: 60 }
  expect walk(own_pid, [anchor], none, anchor).map(member => member.id.pid) == [100]
}

test "a parent that's ending still holds a group in another session, until it has ended" {
  state = each('R', 'Z')
  add_process(own_pid, 1, mib, [FakeThread { children: [100] }])
  add_process(100, own_pid, mib, [FakeThread { state, children: [101], group: 100, session: 100 }])
  Fs.write_file("/proc/100/task/100/status", "Name:\tjob\n")
  add_process(101, 100, mib, [FakeThread { group: 101, session: 100 }])
  expect walk(own_pid, []).map(member => member.holder)
    == [if state == 'R' { some(100) } else { none }]
}

test "a process lives as long as any of its threads" {
  ended = FakeThread { state: 'Z' }
  add_process(own_pid, 1, mib, [FakeThread { children: [100, 101, 102] }])
  add_process(100, own_pid, mib, [ended])
  add_process(102, own_pid, mib, [ended, FakeThread {}])
  expect walked_pids([]) == [102]
  expect read_smaps(102) == "regions of 102".bytes
  expect read_offsets(102, input_inode) == [102]
}

test "only a child whose totals are its blocked parent's may be borrowing its memory" {
  add_process(own_pid, 1, mib, [FakeThread { children: [100] }])
  add_process(100, own_pid, 100 * mib, [FakeThread { state: 'D', children: [101, 102] }])
  add_process(101, 100, 100 * mib, [FakeThread { has_own_program: false }])
  add_process(102, 100, 99 * mib, [FakeThread { has_own_program: false }])
  expect walk(own_pid, []).map(member => member.mirrors_parent) == [false, true, false]
}

test "a process that has gone has nothing resident, and no input open" {
  expect read_resident(100) == 0 and read_offsets(100, input_inode).is_empty()
  expect read_usage(100, 4096) is none
}

test "all that's read of a process is the same, whichever of its threads are left" {
  states = [each('S', 'Z'), each('S', 'Z'), each('S', 'Z')]
  if not states.has('S') { return }
  add_process(own_pid, 1, mib, [FakeThread { children: [100] }])
  add_process(100, own_pid, mib, states.map(state => FakeThread { state }))
  expect walk(own_pid, []).map(member => member.resident) == [1 << 20]
  expect read_resident(100) == mib
  expect read_usage(100, 4096)
    == Usage { resident: 1 << 20, anonymous: 1 << 19, faulted: 3 * 4096, has_own_program: true }
  expect read_smaps(100) == "regions of 100".bytes
  expect read_offsets(100, input_inode) == [100]
}

// A child's state and CPU time, and the state of the thread that started it, as Linux shows them.
table Stage     | is_borrowing: Bool | state: Char | cpu_ticks: Int | starter_state: Char {
  vfork_begins  | true               | 'R'         | 0              | 'R'
  vfork_runs    | true               | 'R'         | 0              | 'D'
  vfork_is_slow | true               | 'R'         | 9              | 'D'
  vfork_waits   | true               | 'S'         | 0              | 'D'
  vfork_paused  | true               | 'T'         | 0              | 'D'
  vfork_traced  | true               | 't'         | 0              | 't'
  vfork_ends    | true               | 'D'         | 0              | 'S'
  fork_works    | false              | 'R'         | 9              | 'R'
  fork_waits    | false              | 'S'         | 0              | 'S'
  fork_paused   | false              | 'T'         | 0              | 'T'
}

// Whether the only child of a process of 100 MiB is taken to borrow that memory.
fn is_taken_to_borrow(parent: [FakeThread], child: FakeThread, resident: Int) -> Bool {
  add_process(own_pid, 1, mib, [FakeThread { children: [100] }])
  add_process(100, own_pid, 100 * mib, parent)
  add_process(101, 100, resident, [child])
  [first, second] = walk(own_pid, []) else panic("both are listed")
  expect not first.mirrors_parent
  second.mirrors_parent
}

test "memory is borrowed from vfork until exec and at no other time, whatever the totals" (
  other_reading: u8,
) {
  stage = each(Stage.all)
  has_own_program = each(false, true)
  child = FakeThread { state: stage.state, cpu_ticks: stage.cpu_ticks, has_own_program }

  // Any thread may have started it, whatever the others are doing.
  var parent = List.filled(each(0, 1), FakeThread { state: each('R', 'D', 'Z') })
  parent.push(FakeThread { state: stage.starter_state, children: [101] })

  // Borrowed memory may have changed between two readings, unless the parent is seen to hold still.
  may_differ = has_own_program or stage.starter_state != 'D'
  resident = if may_differ { each(100, Int(other_reading)) } else { 100 }
  expect is_taken_to_borrow(parent, child, resident * mib)
    == (stage.is_borrowing and not has_own_program)
}

fn reading(resident: Int, mark: Int) -> procfs.Totals {
  procfs.Totals {
    mapped: Size(4 * resident * mib),
    resident: Size(resident * mib),
    mark: Size(mark * mib),
  }
}

test "three readings of one memory are recognized, however it changed" (levels: (u8, u8, u8)) {
  (first, second, third) = (Int(levels.0), Int(levels.1), Int(levels.2))
  earlier = reading(first, first)
  own = reading(second, max(first, second))
  later = reading(third, max(max(first, second), third))

  // A fall that's exactly undone can't be told from a parent that held still.
  is_undone = first == third and second < first
  expect may_be_same_memory(earlier, own, later) == not is_undone
}

expect not may_be_same_memory(reading(100, 100), reading(200, 200), reading(101, 101))
expect not may_be_same_memory(reading(100, 100), reading(50, 50), reading(101, 101))

test "a block may be unmapped and mapped again between two readings of the parent" {
  steady = reading(100, 140)
  expect may_be_same_memory(steady, procfs.Totals { ..steady, mapped: 360 << 20 }, steady)
}
