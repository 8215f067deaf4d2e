// The command's processes, as the rest of the program sees them. src/linux provides the real ones.
import io
import ./calls { Call }
import ./procfs { Activity, MachineUsage }

// A process ID can be reused, but not with the same start time.
pub data Id { pid: Int, start_time: Int } where pid > 1

// A member may show memory that's really another's, in two ways:
//
// - `mirrors_parent` is a cheap guess, made afresh for each list under either count, that it's a
//   child of vfork. A child of fork that has hardly run passes for one too. See src/vfork.
// - `twin_of` is a lasting verdict from comparing regions, made only when pages count once, that it
//   was started in another's memory and runs beside it. See src/twins.
//
// A pause stops both kinds, and the kernel's mark takes in both. Otherwise:
//
//                      A mirror is                            A twin is
//   In a sample        left out                               left out
//   In a capture       left out if `borrows_memory` agrees    left out
//   Among programs     left out                               listed
pub data Member {
  id: Id,
  parent: Int,
  name: Text,
  resident: Size,
  // The kernel's high-water mark for this one process.
  mark: Size,
  mirrors_parent: Bool = false,
  // The process whose end would get this one hung up, if it were stopped then. See src/groups.
  holder: Int? = none,
  twin_of: Id? = none,
}

// The member that its memory counts under.
pub fn Member.owner(self) -> Id { @twin_of else @id }

pub fn owners(members: [Member]) -> Set<Id> {
  claim every id in result {
    any member in members { member.owner() == id }
  }

  Set.of(members.map(member => member.owner()))
}

// Whether no process came or went between two lists.
pub fn are_same(first: [Member], second: [Member]) -> Bool {
  claim if result {
    every one in first {
      any other in second { one.id == other.id }
    }
  }

  claim if result {
    every other in second {
      any one in first { one.id == other.id }
    }
  }

  Set.of(first.map(member => member.id)) == Set.of(second.map(member => member.id))
}

// The counters that say how a process's memory is changing, in bytes.
pub data Usage {
  resident: Size = 0,
  // How much of that is neither a file's nor shared memory.
  anonymous: Size = 0,
  // A page for each page fault that it has had.
  faulted: Size = 0,
  // False from fork until exec.
  has_own_program: Bool = false,
}

// What it has resident of files and shared memory.
pub fn Usage.mapped(self) -> Int { @resident - @anonymous }

// Whether two readings may be of the same memory, which a child of vfork touched in between.
pub fn are_alike(first: Size, second: Size) -> Bool { (first - second).abs() <= 64 << 10 }

// Whether any of a process's threads is waiting in a write. If none is, these are the running ones.
pub type Writes = waiting | running(List<Int>)

// What one thread is doing, and has done so far.
pub data Effort {
  call: Call,
  // How often it has had to wait, and its processor time.
  waits: Int = 0,
  time: Duration = 0s,
  page_faults: Int = 0,
  // This is its whole process's.
  anonymous: Size = 0,
}

// What a process does with the SIGCHLD that says that a child has stopped.
pub type Heed =
  | ignores
  | catches
  | reads
  | puts_off  // It reads them, but is stopped or in a timed sleep.

pub port Processes {
  // Lists the command and all its living descendants, each after its parent.
  list() within forever -> ok(List<Member>) | failed(io.Error)

  // What it has in memory now, which is 0 once it has ended.
  resident(id: Id) within forever -> ok(Size) | failed(io.Error)

  // Its counters, or none once it has ended.
  usage(id: Id) within forever -> ok(Usage?) | failed(io.Error)

  // The whole machine's counters, or none if they're hidden.
  machine_usage() within forever -> ok(MachineUsage?) | failed(io.Error)

  // What the most active of its threads is doing.
  activity(id: Id) within forever -> ok(Activity) | failed(io.Error)

  // Whether any of its threads has a tracer, such as a debugger.
  is_traced(id: Id) within forever -> ok(Bool) | failed(io.Error)

  // A thread that's asleep in a call that Linux hides is taken to be writing.
  writes(id: Id) within forever -> ok(Writes) | failed(io.Error)

  // None once the thread has ended.
  effort(id: Id, thread: Int) within forever -> ok(Effort?) | failed(io.Error)

  heed(id: Id) within forever -> ok(Heed) | failed(io.Error)

  // Its smaps file, which is empty if it can't be read. This is the costly call.
  smaps(id: Id) within forever -> ok(List<u8>) | failed(io.Error)

  // The offset of each descriptor that it has open to read the file with this inode.
  offsets(id: Id, inode: Int) within forever -> ok(List<Size>) | failed(io.Error)

  // Asks it to stop, which takes a moment. Refused if it has ended or is another user's. It isn't
  // asked if a last look finds it waiting in a write.
  stop(id: Id) within forever -> sent | refused | writing
  resume(id: Id) within forever -> done

  // Says that a child of this process is about to be stopped. See src/echoes.
  expect_echo(parent: Id) within forever -> done

  // Resumes each such parent that has since stopped itself. Call it between pauses.
  undo_echoes() within forever -> done
}

// Nothing cancels a watch or gives it a deadline, so a call that waits always gets its answer.
fn unanswered() -> never { panic("a call to the system was cut short") }

pub fn members() -> List<Member> {
  match Processes.list() {
    :ok(found) => found
    :failed(cause) => fail cause
    :timed_out | :canceled | :malformed => unanswered()
  }
}

fn resident(id: Id) -> Size {
  match Processes.resident(id) {
    :ok(found) => found
    :failed(cause) => fail cause
    :timed_out | :canceled | :malformed => unanswered()
  }
}

pub fn usage(id: Id) -> Usage? {
  match Processes.usage(id) {
    :ok(found) => found
    :failed(cause) => fail cause
    :timed_out | :canceled | :malformed => unanswered()
  }
}

pub fn machine_usage() -> MachineUsage? {
  match Processes.machine_usage() {
    :ok(found) => found
    :failed(cause) => fail cause
    :timed_out | :canceled | :malformed => unanswered()
  }
}

pub fn activity(id: Id) -> Activity {
  match Processes.activity(id) {
    :ok(found) => found
    :failed(cause) => fail cause
    :timed_out | :canceled | :malformed => unanswered()
  }
}

pub fn is_traced(id: Id) -> Bool {
  match Processes.is_traced(id) {
    :ok(found) => found
    :failed(cause) => fail cause
    :timed_out | :canceled | :malformed => unanswered()
  }
}

pub fn writes(id: Id) -> Writes {
  match Processes.writes(id) {
    :ok(found) => found
    :failed(cause) => fail cause
    :timed_out | :canceled | :malformed => unanswered()
  }
}

pub fn effort(id: Id, thread: Int) -> Effort? {
  match Processes.effort(id, thread) {
    :ok(found) => found
    :failed(cause) => fail cause
    :timed_out | :canceled | :malformed => unanswered()
  }
}

pub fn heed(id: Id) -> Heed {
  match Processes.heed(id) {
    :ok(found) => found
    :failed(cause) => fail cause
    :timed_out | :canceled | :malformed => unanswered()
  }
}

pub fn smaps(id: Id) -> List<u8> {
  match take Processes.smaps(id) {
    :ok(found) => found
    :failed(cause) => fail cause
    :timed_out | :canceled | :malformed => unanswered()
  }
}

pub fn offsets(id: Id, inode: Int) -> List<Size> {
  match Processes.offsets(id, inode) {
    :ok(found) => found
    :failed(cause) => fail cause
    :timed_out | :canceled | :malformed => unanswered()
  }
}

// What these processes have in memory, if they're at rest. Their marks have no part in it.
pub fn total_resident(all: [Member]) -> Size {
  Size(all.sum(member => if member.mirrors_parent { 0 } else { member.resident }))
}

// The same for running processes, which have just been listed. They were read in turn, so one may
// have freed its memory before the next took its own. Each is read again and counts with the lesser
// amount, which it held when the list ended, unless it fell and rose again meanwhile.
pub fn held_together(all: [Member]) -> Size {
  if all.size == 1 { return total_resident(all) }
  Size(all.sum(member => {
    if member.mirrors_parent { 0 } else { min(member.resident, resident(member.id)) }
  }))
}

// What each of these running processes held at one moment, by the same rule. The two readings are
// made back to back, which leaves the least time to fall and rise.
pub fn held_by_each(ids: [Id]) -> Map<Id, Size> {
  var held = Map<Id, Size>()
  for id in ids { held[id] = resident(id) }
  for id in ids { held[id] = min(held[id], resident(id)) }
  held
}
