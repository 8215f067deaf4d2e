import system { FakeDisk }
import ./fake_proc { FakeThread, add_small_process }

with Fs, Disk, FileInfo, FileControl = FakeDisk.new()

// The watcher is 50, its guardian 51, the anchor 52, the keeper 53 and the anchor's other child 54.
test "the keeper is found whether or not its anchor has ended, and nothing else is taken for it" {
  (parent, children, expected): (Int, List<Int>, Int?) =
    each((52, [53, 54], some(53)), (50, [51, 52, 53, 54], some(53)), (50, [51, 52], none))
  for pid in [51, 53, 54] { add_small_process(pid, 1) }
  add_small_process(parent, 1, FakeThread { children })
  expect first_child(parent, [51, 52])?.pid == expected
}

test "a command has started once it has called exec, even if it's then hidden" {
  add_small_process(53, 1, FakeThread { children: [60, 61, 62] })
  add_small_process(60, 53, FakeThread { has_own_program: false })
  add_small_process(61, 53)
  expect [60, 61, 62, 63].map(pid => has_started(pid, 53)) == [false, true, true, false]
}
