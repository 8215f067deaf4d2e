// Lists the command's processes, by walking down from this program through each one's children.
import ./groups { Kin }
import ./proc
import ./processes { Id, Member }
import ./procfs
import ./vfork

// `starter` is the thread of its parent that lists it.
pub data Child { pid: Int, starter: Int }

// A process that has yet to be visited, with the memory of the one that listed it.
data Pending { child: Child, parent_totals: procfs.Totals? }

// Orphans are adopted by the keeper, or by this program once that has gone, so the walk finds them
// too.
pub fn walk(own_pid: Int, outsiders: [Id], keeper: Id? = none, anchor: Id? = none) -> List<Member> {
  // Any thread can start a process, so every one is asked for its children.
  claim before children(parent, asked) {
    any proc.threads(pid) returned all { pid == parent and all == asked }
  }

  var found = List<Member>(), visited = Set<Int>(), queue = Deque<Pending>()
  var roots: List<Int> = [own_pid], kin = List<Kin>()
  var home: Int? = none
  if keeper is some(Id { pid, start_time })
      and proc.stat(pid, pid) is some(stat)
      and stat.start_time == start_time {
    roots.insert(0, pid)
    home = stat.session
  }

  for root in roots {
    for child in children(root, proc.threads(root)) {
      queue.push_back(Pending { child, parent_totals: none })
    }
  }

  while queue.pop_front() is some(Pending { child: Child { pid, starter }, parent_totals }) {
    // A process is listed twice if it gets a new parent during the walk.
    if not visited.add(pid) { continue }
    stat = proc.stat(pid, pid) else continue
    id = Id { pid, start_time: stat.start_time }
    if outsiders.has(id) { continue }

    // If the anchor is killed, this program adopts its child, which is alone in the anchor's group.
    if anchor?.pid == stat.group { continue }

    thread_ids = proc.threads(pid)
    totals = proc.totals(pid, thread_ids)
    for child in children(pid, thread_ids) {
      queue.push_back(Pending { child, parent_totals: totals })
    }

    // One that's ending has no memory, but is still a parent, and in its group.
    if stat.activity != :ended or thread_ids.size > 1 {
      kin.push(Kin { pid, parent: stat.parent, group: stat.group, session: stat.session })
    }

    own = totals else continue
    found.push(Member {
      id,
      parent: stat.parent,
      name: stat.name,
      resident: own.resident,
      mark: own.mark,
      mirrors_parent: parent_totals is some(earlier)
        and vfork.seems_to_borrow(stat, own, starter, earlier),
    })
  }

  holders = groups.holders(kin, home else proc.stat(own_pid, own_pid)?.session)
  for edit member in found { member.holder = holders.get(member.id.pid) }
  found
}

pub fn children(pid: Int, thread_ids: [Int]) -> List<Child> {
  claim if succeeds {
    every thread in thread_ids { proc.children(pid, thread) called }
  }

  claim if succeeds {
    every proc.children(_, starter) returned listed {
      every child in listed { result.has(Child { pid: child, starter }) }
    }
  }

  var found = List<Child>()
  for starter in thread_ids {
    found.append(proc.children(pid, starter).map(child => Child { pid: child, starter }))
  }

  found
}
