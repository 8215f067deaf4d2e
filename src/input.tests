import ./fakes { FakeProcess, FakeProcesses }
import ./processes { Processes }

test "the place follows the furthest reader, until the file is closed"
    with Processes = FakeProcesses { all: [FakeProcess { pid: 100 }, FakeProcess { pid: 101 }] } {
  var tracker = Tracker.new(InputFile { inode: 7, size: 2000 })
  members = processes.members()
  expect tracker.place(1s, members) == Place { position: 0, dwell: 1s } and not tracker.was_seen

  Processes.all[0].offsets = [0]
  Processes.all[1].offsets = [1200]
  expect tracker.place(2s, members) == Place { position: 600, dwell: 0s }
  expect tracker.place(5s, members) == Place { position: 600, dwell: 3s }

  for edit process in Processes.all { process.offsets = [] }
  expect tracker.place(6s, members) == Place { position: 1000, dwell: 0s }
}

expect position_of(0, 0) == 1000 and position_of(9, 5) == 1000
expect position_of(1 << 55, 1 << 56) == 500
