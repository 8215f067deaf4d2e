// Calls src/proc, and takes any error to mean that the process has gone, or is hidden.
//
// This is for code that has to carry on regardless: starting the command, passing on its signals,
// resuming it, and the helper processes. The search for twins uses it too, since the worst that an
// error can do there is to leave two processes counted apart.
import ./proc
import ./processes { Id }
import ./procfs { Stat, Totals }

pub fn stat(pid: Int) -> Stat? {
  proc.stat(pid) catch _ { none }
}

// Returns none for one that has ended too, even if it hasn't been reaped.
pub fn living(pid: Int) -> Stat? {
  found = try stat(pid)
  if found.activity == :ended { none } else { found }
}

pub fn id_of(pid: Int) -> Id? {
  if pid <= 1 { return none }
  Id { pid, start_time: (try stat(pid)).start_time }
}

pub fn status(pid: Int) -> List<u8> {
  proc.status(pid) catch _ { [] }
}

pub fn totals(pid: Int) -> Totals? { procfs.parse_status(status(pid)) }

pub fn smaps(pid: Int) -> List<u8> {
  proc.smaps(pid) catch _ { [] }
}

pub fn syscall(pid: Int, thread: Int) -> List<u8> {
  proc.syscall(pid, thread) catch _ { [] }
}

pub fn threads(pid: Int) -> List<Int> {
  proc.threads(pid) catch _ { [] }
}

// Those that its main thread started or adopted, oldest first.
pub fn children(pid: Int) -> List<Int> { children_of(pid, pid) }

pub fn children_of(pid: Int, thread: Int) -> List<Int> {
  proc.children(pid, thread) catch _ { [] }
}

// The members of a process group. This looks at every process, so it's slow.
pub fn group(id: Int) -> List<Int> {
  all = proc.pids() catch _ { return [] }
  all.filter(pid => stat(pid)?.group == id)
}
