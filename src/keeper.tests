import system { FakeDisk }

with Fs, Disk, FileInfo, FileControl = FakeDisk.new()

fn add_process(pid: Int, children: Str = "", flags: Int = 0) {
  stat = "{pid} (job) S 1 9 9 0 -1 {flags} 0 0 0 0 0 0 0 0 20 0 1 0 7 0 0\n"
  Fs.write_file("/proc/{pid}/stat", stat)
  Fs.write_file("/proc/{pid}/task/{pid}/children", children)
}

// The watcher is 50, its guardian 51, the anchor 52, the keeper 53 and the anchor's other child 54.
test "the keeper is found whether or not its anchor has ended, and nothing else is taken for it" {
  (parent, children, expected): (Int, Str, Int?) =
    each((52, "53 54", some(53)), (50, "51 52 53 54", some(53)), (50, "51 52", none))
  for pid in [51, 53, 54] { add_process(pid) }
  add_process(parent, children)
  expect first_child(parent, [51, 52])?.pid == expected
}

test "a command has started once it has called exec, even if it's then hidden" {
  add_process(53, "60 61 62")
  add_process(60, flags: 0x40)
  add_process(61)
  expect [60, 61, 62, 63].map(pid => has_started(pid, 53)) == [false, true, true, false]
}
