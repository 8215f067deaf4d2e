// Finds whether a job still has a shell.
import ./best_effort

// What ties the process's group to a shell, which is to say a parent elsewhere in the session.
// That's the process itself, a script above it, or one that has left it behind. A group with no tie
// can't be hung up in this way, and mustn't be anchored, since Ctrl-Z would then stop it with
// nobody to resume it.
pub fn tie_to_shell(pid: Int) -> Int? {
  own = try best_effort.living(pid)
  var tie = pid, below = copy own
  while below.parent > 0 {
    // One that's hidden may well be a shell.
    above = best_effort.stat(below.parent) else return tie
    if above.group != below.group {
      if above.session == below.session { return tie } else { break }
    }

    tie = below.parent
    below = above
  }

  // No shell starts a job in the group of its session's leader.
  if own.group == own.session { return none }
  best_effort.group(own.group).first_where(member => is_shells_child(member))
}

// An anchor doesn't count as a shell. It's known by having a parent in the group.
fn is_shells_child(pid: Int) -> Bool {
  child = best_effort.living(pid) else return false
  parent = best_effort.stat(child.parent) else return false
  parent.session == child.session
    and parent.group != child.group
    and best_effort.stat(parent.parent)?.group != child.group
}
