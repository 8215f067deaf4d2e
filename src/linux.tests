import system { FakeDisk }
import ./descendants
import ./fake_proc { FakeThread, add_process, input_inode, own_pid }
import ./fakes { mib }

with Fs, Disk, FileInfo, FileControl = FakeDisk.new()

test "a process is as active as its busiest thread, whichever that is" {
  states = [each("RSDTtZ".char_list()), each("RSDTtZ".char_list()), each("RDTZ".char_list())]
  add_process(100, own_pid, mib, states.map(state => FakeThread { state }))
  expect busiest_activity(100)
    == if states.has('R') or states.has('S') {
      :running
    } else if states.has('D') {
      :blocked
    } else if states.has('T') or states.has('t') {
      :stopped
    } else {
      :ended
    }
}

test "a process is traced if any of its threads is" {
  tracers = [each(0, 70), each(0, 70), each(0, 7)]
  add_process(100, own_pid, mib, tracers.map(tracer => FakeThread { tracer }))
  expect has_traced_thread(100) == tracers.any(tracer => tracer != 0)
  expect not has_traced_thread(101)
}

test "a write is found in any thread, and one that's hidden and asleep may be in one" {
  (thread, expected): (FakeThread, Writes) = each(
    (FakeThread { call: 1 }, :waiting),
    (FakeThread { call: none }, :waiting),
    (FakeThread { call: 7 }, :running([])),
    (FakeThread { call: none, state: 'Z' }, :running([])),
    (FakeThread { call: none, state: 'R' }, :running([1100])),
    (FakeThread { state: 'R' }, :running([1100])),
  )

  add_process(100, own_pid, mib, [FakeThread {}, thread, FakeThread {}])
  expect find_writes(100, "x86_64") == expected
}

test "a process that has gone has ended, and has no regions" {
  expect busiest_activity(100) == :ended and read_smaps(100).is_empty()
}

test "a process lives as long as any of its threads" {
  ended = FakeThread { state: 'Z' }
  add_process(own_pid, 1, mib, [FakeThread { children: [100, 101, 102] }])
  add_process(100, own_pid, mib, [ended])
  add_process(102, own_pid, mib, [ended, FakeThread {}])
  expect descendants.walk(own_pid, []).map(member => member.id.pid) == [102]
  expect read_smaps(102) == "regions of 102".bytes
  expect read_offsets(102, input_inode) == [102]
}

test "a process that has gone has nothing resident, and no input open" {
  expect read_resident(100) == 0 and read_offsets(100, input_inode).is_empty()
  expect read_usage(100, 4096) is none
}

test "all that's read of a process is the same, whichever of its threads are left" {
  states = [each('S', 'Z'), each('S', 'Z'), each('S', 'Z')]
  if not states.has('S') { return }
  add_process(own_pid, 1, mib, [FakeThread { children: [100] }])
  add_process(100, own_pid, mib, states.map(state => FakeThread { state }))
  expect descendants.walk(own_pid, []).map(member => member.resident) == [1 << 20]
  expect read_resident(100) == mib
  expect read_usage(100, 4096)
    == Usage { resident: 1 << 20, anonymous: 1 << 19, faulted: 3 * 4096, has_own_program: true }
  expect read_smaps(100) == "regions of 100".bytes
  expect read_offsets(100, input_inode) == [100]
}
