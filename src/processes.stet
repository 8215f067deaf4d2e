// The command's processes, as the rest of the program sees them. src/linux provides the real ones.
import io

// A process ID can be reused, but not with the same start time.
pub data Id { pid: Int, start_time: Int } where pid > 1

pub data Member {
  id: Id,
  parent: Int,
  name: Text,
  resident: Size,
  // The kernel's high-water mark for this one process.
  mark: Size,
  // True if its memory looks exactly like its parent's. Between vfork and exec it's the very same.
  mirrors_parent: Bool = false,
}

pub port Processes {
  // Lists the command and all its living descendants, each after its parent.
  list() within forever -> ok(List<Member>) | failed(io.Error)
}

// Nothing cancels a watch or gives it a deadline, so a call that waits always gets its answer.
pub fn unanswered() -> never { panic("a call to the system was cut short") }

pub fn members() -> List<Member> {
  match Processes.list() {
    :ok(found) => found
    :failed(cause) => fail cause
    :timed_out | :canceled | :malformed => unanswered()
  }
}

// What these processes have in memory now. Their marks have no part in it.
pub fn total_resident(all: [Member]) -> Size {
  Size(all.sum(member => if member.mirrors_parent { 0 } else { member.resident }))
}

// Each process reached its mark at a moment of its own, so marks are compared and never added.
pub fn highest_mark(all: [Member]) -> Size {
  claim every member in all { member.mark <= result }
  claim result == 0 or any member in all { member.mark == result }

  all.max_by(member => member.mark)?.mark else 0
}
