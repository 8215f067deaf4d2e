// Finds which process has to be kept from ending while another is stopped.
//
// A member ties its group to the session if its parent is in another group there. When an exit
// takes a group's last tie, and any of the group is stopped, Linux sends them all SIGHUP.

pub data Kin { pid: Int, parent: Int, group: Int, session: Int }

// By pid, for those that have one. `all` includes the processes that are ending. The session `home`
// is safe, since its orphans go to a parent that's in it too.
pub fn holders(all: [Kin], home: Int?) -> Map<Int, Int> {
  away = all.filter(process => process.session != home)
  by_pid = Map.of(away, process => (process.pid, process))
  var found = Map<Int, Int>(), first_ties = Map<Int, Int>()
  for Kin { pid, parent, group, session } in away {
    if by_pid.get(parent) is some(above) and above.session == session and above.group != group {
      found[pid] = parent
      _ = first_ties.get_or_insert(group, pid)
    }
  }

  // The rest of a group go by one of its ties, which is only stopped once its own parent is.
  for Kin { pid, group, .. } in away {
    if first_ties.get(group) is some(tie) { _ = found.get_or_insert(pid, tie) }
  }

  found
}
