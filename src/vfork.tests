import system { FakeDisk }
import ./descendants
import ./fake_proc { FakeThread, add_process, own_pid }
import ./fakes { mib }

with Fs, Disk, FileInfo, FileControl = FakeDisk.new()

test "only a child whose totals are its blocked parent's may be borrowing its memory" {
  add_process(own_pid, 1, mib, [FakeThread { children: [100] }])
  add_process(100, own_pid, 100 * mib, [FakeThread { state: 'D', children: [101, 102] }])
  add_process(101, 100, 100 * mib, [FakeThread { has_own_program: false }])
  add_process(102, 100, 99 * mib, [FakeThread { has_own_program: false }])
  expect descendants.walk(own_pid, []).map(member => member.mirrors_parent) == [false, true, false]
}

// A child's state and CPU time, and the state of the thread that started it, as Linux shows them.
table Stage     | is_borrowing: Bool | state: Char | cpu_ticks: Int | starter_state: Char {
  vfork_begins  | true               | 'R'         | 0              | 'R'
  vfork_runs    | true               | 'R'         | 0              | 'D'
  vfork_is_slow | true               | 'R'         | 9              | 'D'
  vfork_waits   | true               | 'S'         | 0              | 'D'
  vfork_paused  | true               | 'T'         | 0              | 'D'
  vfork_traced  | true               | 't'         | 0              | 't'
  vfork_ends    | true               | 'D'         | 0              | 'S'
  fork_works    | false              | 'R'         | 9              | 'R'
  fork_waits    | false              | 'S'         | 0              | 'S'
  fork_paused   | false              | 'T'         | 0              | 'T'
}

// Whether the only child of a process of 100 MiB is taken to borrow that memory.
fn is_taken_to_borrow(parent: [FakeThread], child: FakeThread, resident: Int) -> Bool {
  add_process(own_pid, 1, mib, [FakeThread { children: [100] }])
  add_process(100, own_pid, 100 * mib, parent)
  add_process(101, 100, resident, [child])
  [first, second] = descendants.walk(own_pid, []) else panic("both are listed")
  expect not first.mirrors_parent
  second.mirrors_parent
}

test "memory is borrowed from vfork until exec and at no other time, whatever the totals" (
  other_reading: u8,
) {
  stage = each(Stage.all)
  has_own_program = each(false, true)
  child = FakeThread { state: stage.state, cpu_ticks: stage.cpu_ticks, has_own_program }

  // Any thread may have started it, whatever the others are doing.
  var parent = List.filled(each(0, 1), FakeThread { state: each('R', 'D', 'Z') })
  parent.push(FakeThread { state: stage.starter_state, children: [101] })

  // Borrowed memory may have changed between two readings, unless the parent is seen to hold still.
  may_differ = has_own_program or stage.starter_state != 'D'
  resident = if may_differ { each(100, Int(other_reading)) } else { 100 }
  expect is_taken_to_borrow(parent, child, resident * mib)
    == (stage.is_borrowing and not has_own_program)
}

fn reading(resident: Int, mark: Int) -> Totals {
  Totals {
    address_space: Size(4 * resident * mib),
    resident: Size(resident * mib),
    mark: Size(mark * mib),
  }
}

test "three readings of one memory are recognized, however it changed" (levels: (u8, u8, u8)) {
  (first, second, third) = (Int(levels.0), Int(levels.1), Int(levels.2))
  earlier = reading(first, first)
  own = reading(second, max(first, second))
  later = reading(third, max(max(first, second), third))

  // A fall that's exactly undone can't be told from a parent that held still.
  is_undone = first == third and second < first
  expect may_be_same_memory(earlier, own, later) == not is_undone
}

expect not may_be_same_memory(reading(100, 100), reading(200, 200), reading(101, 101))
expect not may_be_same_memory(reading(100, 100), reading(50, 50), reading(101, 101))

test "a block may be unmapped and mapped again between two readings of the parent" {
  steady = reading(100, 140)
  expect may_be_same_memory(steady, Totals { ..steady, address_space: 360 << 20 }, steady)
}

test "a parent holds still if its totals do, whatever they're made of" {
  steady = reading(100, 140)
  expect not may_be_same_memory(steady, reading(50, 140), Totals { ..steady, anonymous: 4096 })
}
