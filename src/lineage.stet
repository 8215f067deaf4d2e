// Looks up single processes in /proc, to learn who started whom.
import io
import ./processes { Id }
import ./procfs

// Returns none if the process has gone, or is hidden.
pub fn stat(pid: Int) -> procfs.Stat? {
  procfs.parse_stat(io.read("/proc/{pid}/stat") catch _ { return none })
}

pub fn id_of(pid: Int) -> Id? {
  if pid <= 1 { return none }
  Id { pid, start_time: (try stat(pid)).start_time }
}

pub fn status(pid: Int) -> List<u8> {
  io.read("/proc/{pid}/status") catch _ { [] }
}

pub fn totals(pid: Int) -> procfs.Totals? { procfs.parse_status(status(pid)) }

pub fn smaps(pid: Int) -> List<u8> {
  io.read("/proc/{pid}/smaps") catch _ { [] }
}

pub fn syscall(pid: Int, thread: Int) -> List<u8> {
  io.read("/proc/{pid}/task/{thread}/syscall") catch _ { [] }
}

pub fn threads(pid: Int) -> List<Int> { numbered_entries("/proc/{pid}/task") }

// Those that its main thread started or adopted, oldest first.
pub fn children(pid: Int) -> List<Int> { children_of(pid, pid) }

pub fn children_of(pid: Int, thread: Int) -> List<Int> {
  listed = io.read("/proc/{pid}/task/{thread}/children") catch _ { return [] }
  listed.words().filter_map(word => word.to_int())
}

// The members of a process group. This looks at every process, so it's slow.
pub fn group(id: Int) -> List<Int> {
  numbered_entries("/proc").filter(pid => stat(pid)?.group == id)
}

fn numbered_entries(folder: Path) -> List<Int> {
  names = io.list_names(folder) catch _ { return [] }
  names.filter_map(name => name.to_int())
}
