import system { FakeDisk }
import ./fake_proc { FakeThread, add_small_process }

with Fs, Disk, FileInfo, FileControl = FakeDisk.new()

test "a job has a shell if the nearest process above its group is in its session" {
  scripts = each(0, 1, 3)
  session = each(10, 20)
  add_small_process(20, 1, FakeThread { group: 20, session })
  for at in 0..=scripts {
    parent = if at == 0 { 20 } else { 29 + at }
    add_small_process(30 + at, parent, FakeThread { group: 30, session: 10 })
  }

  expect tie_to_shell(30 + scripts) == if session == 10 { some(30) } else { none }
}

test "a container's first process has no shell, but one with a hidden parent may" {
  add_small_process(30, 0, FakeThread { group: 30, session: 30 })
  add_small_process(40, 20, FakeThread { group: 40, session: 10 })
  expect tie_to_shell(30) is none and tie_to_shell(40) == 40
}

test "a script that left it behind still ties the group, but an anchor doesn't" {
  add_small_process(1, 0, FakeThread { group: 1, session: 1 })
  add_small_process(20, 1, FakeThread { group: 20, session: 10 })
  add_small_process(31, 1, FakeThread { group: 30, session: 10 })
  add_small_process(32, 31, FakeThread { group: 32, session: 10 })
  add_small_process(33, 32, FakeThread { group: 30, session: 10 })
  expect tie_to_shell(31) is none
  add_small_process(30, 20, FakeThread { group: 30, session: 10 })
  expect tie_to_shell(31) == 30
}
