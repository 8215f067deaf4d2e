import system { FakeDisk }
import ./fake_proc { FakeThread, add_small_process }
import ./fakes { id_of }

with Fs, Disk, FileInfo, FileControl = FakeDisk.new()

// Each has a library and a block of 64 MiB. Sizes are in KiB.
data Shown {
  has_own_program: Bool = false,
  stack: Int = 7000,
  faults: Int = 2,
  library: Int = 900,
  referenced: Int = 65536,
}

fn show(pid: Int, shown: Shown) {
  Shown { has_own_program, stack, faults, library, referenced } = shown
  add_small_process(pid, 1, FakeThread { has_own_program, stack, page_faults: faults })
  resident = 65536 + library
  status = "VmSize: 99999 kB\nVmHWM: {resident} kB\nVmRSS: {resident} kB\nRssAnon: 65536 kB\n"
  Fs.write_file("/proc/{pid}/status", status)
  smaps = "1000-2000 r-xp 0 fe:00 5 /libc\nRss: {library} kB\nReferenced: {library} kB\n"
    + "3000-4000 rw-p 0 00:00 0\nRss: 65536 kB\nReferenced: {referenced} kB\nAnonymous: 65536 kB\n"
  Fs.write_file("/proc/{pid}/smaps", smaps)
}

// Takes each process's pid and its parent's, and gives the pid that its memory counts under.
fn Twins.owners(edit self, family: [(Int, Int)]) -> List<Int> {
  var members = family.map(((pid, parent)) => Member {
    id: id_of(pid),
    parent,
    name: "job",
    resident: 0,
    mark: 0,
  })

  @mark(edit members)
  members.map(member => (member.twin_of else member.id).pid)
}

test "a child is its parent's twin unless there's a sign of fork or exec" {
  (has_own_program, child, is_twin_expected) = each(
    (true, Shown {}, true),
    (true, Shown { faults: 20_000 }, true),
    (false, Shown {}, true),
    (false, Shown { faults: 20_000 }, false),
    (true, Shown { library: 896 }, false),
    (true, Shown { referenced: 65532 }, false),
    (true, Shown { stack: 8000 }, false),
    (true, Shown { has_own_program: true }, false),
  )

  show(100, Shown { has_own_program })
  show(101, child)
  var twins = Twins.new()
  expect twins.owners([(100, 1), (101, 100)]) == [100, if is_twin_expected { 100 } else { 101 }]
}

test "twins stay one when their founder leaves, and part at exec" {
  for pid in [100, 101, 102, 103] { show(pid, Shown { has_own_program: pid == 100 }) }
  var twins = Twins.new()
  family: List<(Int, Int)> = [(100, 1), (101, 100), (102, 100), (103, 101)]
  expect twins.owners(family) == [100, 100, 100, 100]
  expect twins.owners([(103, 1), (100, 1), (101, 100), (102, 100)]) == [100, 100, 100, 100]
  show(102, Shown { has_own_program: true })
  expect twins.owners(family) == [100, 100, 102, 100]
  show(100, Shown { has_own_program: true, stack: 8000 })
  expect twins.owners(family) == [100, 101, 102, 101]
  expect twins.owners([(103, 1), (101, 1)]) == [103, 103]
}
