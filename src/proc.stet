// The only reader of /proc. src/procfs and src/calls parse what it reads.
//
// A process may end at any moment, or be another user's, so a file that's out of reach reads as
// empty. Any other error, such as having no descriptors left, is passed on, since memory would go
// uncounted if that were taken for a process's end. Call this module wherever a failure can end the
// watch. Code that has to carry on regardless calls it through src/best_effort.
//
// Where `thread` is optional, leave it out to get the whole process's file.
import io
import ./procfs { Stat, Totals }

// A whole process's has the page faults of all its threads, and the state of its main one.
pub fn stat(pid: Int, thread: Int? = none) -> Stat? {
  file: Path = if thread is some(id) { "/proc/{pid}/task/{id}/stat" } else { "/proc/{pid}/stat" }
  procfs.parse_stat(read_if_there(file))
}

pub fn status(pid: Int, thread: Int? = none) -> List<u8> {
  file: Path = if thread is some(id) {
    "/proc/{pid}/task/{id}/status"
  } else {
    "/proc/{pid}/status"
  }

  read_if_there(file)
}

// The main thread may have ended before the others, and then only they show the memory. So this
// gives the totals of the first of these threads that has any.
pub fn totals(pid: Int, thread_ids: [Int]) -> Totals? {
  for thread in thread_ids {
    found = procfs.parse_status(status(pid, thread))
    if found is not none { return found }
  }

  none
}

pub fn smaps(pid: Int, thread: Int? = none) -> List<u8> {
  file: Path = if thread is some(id) { "/proc/{pid}/task/{id}/smaps" } else { "/proc/{pid}/smaps" }
  read_if_there(file)
}

pub fn syscall(pid: Int, thread: Int) -> List<u8> {
  read_if_there("/proc/{pid}/task/{thread}/syscall")
}

pub fn schedstat(pid: Int, thread: Int) -> List<u8> {
  read_if_there("/proc/{pid}/task/{thread}/schedstat")
}

pub fn descriptors(pid: Int, thread: Int) -> List<Int> {
  numbered_entries("/proc/{pid}/task/{thread}/fdinfo")
}

pub fn fdinfo(pid: Int, thread: Int, descriptor: Int) -> List<u8> {
  read_if_there("/proc/{pid}/task/{thread}/fdinfo/{descriptor}")
}

pub fn threads(pid: Int) -> List<Int> { numbered_entries("/proc/{pid}/task") }

// Those that this thread started or adopted, oldest first.
pub fn children(pid: Int, thread: Int) -> List<Int> {
  listed = read_if_there("/proc/{pid}/task/{thread}/children")
  listed.words().filter_map(word => word.to_int())
}

// Fails on a kernel without those lists, where every command would seem to have no processes.
pub fn check_children_are_listed(own_pid: Int) {
  _ = io.read("/proc/{own_pid}/task/{own_pid}/children")
}

// Those of the whole machine.
pub fn pids() -> List<Int> { numbered_entries("/proc") }

pub fn vmstat() -> List<u8> { read_if_there("/proc/vmstat") }

fn numbered_entries(folder: Path) -> List<Int> {
  names = io.list_names(folder) catch e {
    if is_out_of_reach(e) { return [] } else { fail e }
  }

  names.filter_map(name => name.to_int())
}

fn read_if_there(file: Path) -> List<u8> {
  io.read(file) catch e {
    if is_out_of_reach(e) { [] } else { fail e }
  }
}

// If a process ends once its file is open, the error is ESRCH, which arrives as :other.
fn is_out_of_reach(error: io.Error) -> Bool { error.reason is :missing | :denied | :other }
