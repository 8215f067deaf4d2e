import system { FakeDisk }

with Fs, Disk, FileInfo, FileControl = FakeDisk.new()

fn add_process(pid: Int, parent: Int, group: Int, session: Int) {
  stat = "{pid} (job) S {parent} {group} {session} 0 -1 0 0 0 0 0 0 0 0 0 20 0 1 0 7 0 0\n"
  Fs.write_file("/proc/{pid}/stat", stat)
}

test "a job has a shell if the nearest process above its group is in its session" {
  scripts = each(0, 1, 3)
  session = each(10, 20)
  add_process(20, 1, 20, session)
  for at in 0..=scripts {
    add_process(30 + at, if at == 0 { 20 } else { 29 + at }, 30, 10)
  }

  expect tie_to_shell(30 + scripts) == if session == 10 { some(30) } else { none }
}

test "a container's first process has no shell, but one with a hidden parent may" {
  add_process(30, 0, 30, 30)
  add_process(40, 20, 40, 10)
  expect tie_to_shell(30) is none and tie_to_shell(40) == 40
}

test "a script that left it behind still ties the group, but an anchor doesn't" {
  add_process(1, 0, 1, 1)
  add_process(20, 1, 20, 10)
  add_process(31, 1, 30, 10)
  add_process(32, 31, 32, 10)
  add_process(33, 32, 30, 10)
  expect tie_to_shell(31) is none
  add_process(30, 20, 30, 10)
  expect tie_to_shell(31) == 30
}
