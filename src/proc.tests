import system { FakeDisk }
import ./best_effort

with Fs, Disk, FileInfo, FileControl = FakeDisk.new()

test "a process that has gone reads as empty, either way" {
  expect stat(100) is none and threads(100).is_empty() and children(100, 100).is_empty()
  expect best_effort.stat(100) is none and best_effort.threads(100).is_empty()
}

test "any other error is passed on, except by best_effort" {
  // Its stat is a folder, and its list of threads is a file.
  Fs.write_file("/proc/100/stat/inside", "")
  Fs.write_file("/proc/100/task", "")
  expect stat(100) fails io.Error { .. }
  expect threads(100) fails io.Error { .. }
  expect best_effort.stat(100) is none and best_effort.threads(100).is_empty()
}
