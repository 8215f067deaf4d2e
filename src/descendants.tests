import system { FakeDisk }
import ./fake_proc { FakeThread, add_process, own_pid }
import ./fakes { mib }

with Fs, Disk, FileInfo, FileControl = FakeDisk.new()

// For each process, a choice of its parent among those before it, and of the thread that started
// it.
type Tree = List<(u8, u8)> where it.size <= 6

test "each descendant is listed once, after its parent, whichever thread started it" (tree: Tree) {
  // Pids fall, as they do when they wrap around. The first is this program's.
  pids = List.filled_by(tree.size + 1, at => own_pid - at)
  var families = pids.map(_ => List.filled(3, FakeThread {}))
  var parents: List<Int> = [1]
  for at, (parent, thread) in tree {
    families[parent % (at + 1)][thread % 3].children.push(pids[at + 1])
    parents.push(pids[parent % (at + 1)])
  }

  for at, pid in pids { add_process(pid, parents[at], mib << at, families[at]) }
  found = walk(own_pid, [])
  expect found.sorted_by(member => -member.id.pid) == List.filled_by(tree.size, at => Member {
    id: Id { pid: pids[at + 1], start_time: pids[at + 1] },
    parent: parents[at + 1],
    name: "job",
    resident: Size(mib << (at + 1)),
    mark: Size(mib << (at + 2)),
  })

  for at, member in found {
    expect member.parent == own_pid or found[..at].any(other => other.id.pid == member.parent)
  }
}

fn walked_pids(outsiders: [Id]) -> List<Int> {
  walk(own_pid, outsiders).map(member => member.id.pid)
}

test "a process that gets a new parent during the walk is listed once" {
  add_process(own_pid, 1, mib, [FakeThread { children: [100, 101] }])
  add_process(100, own_pid, mib, [FakeThread { children: [101] }])
  add_process(101, own_pid, 8 * mib, [FakeThread {}])
  expect walked_pids([]) == [100, 101]
}

test "an outsider is left out with its children, but not a later process that has its pid" {
  add_process(own_pid, 1, mib, [FakeThread { children: [100] }])
  add_process(100, own_pid, mib, [FakeThread { children: [101] }])
  add_process(101, 100, 8 * mib, [FakeThread {}])
  expect walked_pids([Id { pid: 100, start_time: 100 }]).is_empty()
  expect walked_pids([Id { pid: 100, start_time: 99 }]) == [100, 101]
}

test "the keeper's children are listed, but not it, nor those of a later process that has its pid" {
  add_process(own_pid, 1, mib, [FakeThread { children: [60, 101] }])
  add_process(60, own_pid, mib, [FakeThread { children: [100] }])
  add_process(100, 60, mib, [FakeThread {}])
  add_process(101, own_pid, mib, [FakeThread {}])
  outsiders = [Id { pid: 60, start_time: 60 }]
  for (start_time, expected) in [(60, 2), (59, 1)] {
    found = walk(own_pid, outsiders, Id { pid: 60, start_time }).map(member => member.id.pid)
    expect found == [100, 101].last_items(expected)
  }
}

test "the child of an anchor that was killed isn't taken for one of the command's orphans" {
  add_process(own_pid, 1, mib, [FakeThread { children: [62, 100] }])
  add_process(62, own_pid, mib, [FakeThread { group: 60 }])
  add_process(100, own_pid, mib, [FakeThread { group: each(9, 100) }])
  anchor = Id { pid: 60, start_time: 60 }
  expect walk(own_pid, [anchor], none, anchor).map(member => member.id.pid) == [100]
}

test "a parent that's ending still holds a group in another session, until it has ended" {
  state = each('R', 'Z')
  add_process(own_pid, 1, mib, [FakeThread { children: [100] }])
  add_process(100, own_pid, mib, [FakeThread { state, children: [101], group: 100, session: 100 }])
  Fs.write_file("/proc/100/task/100/status", "Name:\tjob\n")
  add_process(101, 100, mib, [FakeThread { group: 101, session: 100 }])
  expect walk(own_pid, []).map(member => member.holder)
    == [if state == 'R' { some(100) } else { none }]
}
