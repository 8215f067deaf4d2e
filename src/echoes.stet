// Resumes a parent that has stopped itself because a pause stopped its child.
//
// Such a parent, as `script` is, goes by the SIGCHLD that tells of the stop, which is still there
// to be read after the resume. Its own stop is the pause's echo. The guardian uses this module too.
import tasks
import unix
import ./best_effort
import ./calls
import ./processes { Id }
import ./procfs

// An echo comes within this long of the pause, or of when the parent reads its SIGCHLD.
const window = 250ms

// How long a resume waits for an echo that's about to come.
const patience = 10ms
const poll_interval = 100us

// The parents whose children were paused, each with the end of its window, once that has begun.
pub type Echoes { expected: Map<Id, MonotonicTime?> = Map() }

pub fn Echoes.new() -> Echoes { Echoes {} }

pub fn Echoes.expect_from(edit self, parent: Id) { @expected[parent] = none }

pub fn Echoes.forget(edit self, parent: Id) { _ = @expected.swap_remove(parent) }

// Call this between pauses. Returns the parents whose windows have closed.
pub fn Echoes.undo(edit self) -> List<Id> {
  now = Clock.monotonic()
  var over = List<Id>()
  for id in @expected.keys() {
    if @expected[id] is none or has_unread_news(id) { @expected[id] = now + window }
    undo_echo(id)
    stat = best_effort.stat(id.pid)
    has_ended = stat?.start_time != id.start_time or stat?.activity == :ended
    if has_ended or (@expected[id] is some(end) and now > end) { over.push(id) }
  }

  for id in over { @forget(id) }
  over
}

// Goes on undoing them for one window.
pub fn Echoes.see_out(edit self) {
  deadline = Clock.monotonic() + window
  while Clock.monotonic() < deadline {
    _ = @undo()
    if @expected.size == 0 or tasks.sleep(patience) is not :woke { return }
  }
}

// Call this once a process has been resumed, and before its own parent is. A shell with job control
// would take an echo for Ctrl-Z.
pub fn Echoes.settle(self, id: Id) {
  if not @expected.has(id) or not procfs.keeps_sigchld(best_effort.status(id.pid)) { return }
  deadline = Clock.monotonic() + patience
  while best_effort.stat(id.pid)?.is_runnable == true and Clock.monotonic() < deadline {
    _ = tasks.sleep(poll_interval)
  }

  undo_echo(id)
}

fn has_unread_news(id: Id) -> Bool {
  status = best_effort.status(id.pid)
  procfs.keeps_sigchld(status) and procfs.is_sigchld_pending(status)
}

fn undo_echo(id: Id) {
  // It only ever resumes, and only a process that it has just found to be echoing.
  claim before ProcessControl.signal_exact(pid, start_time, signal) {
    pid == id.pid
      and start_time == id.start_time
      and signal == :cont
      and is_echoing(pid) returned true
  }

  if is_echoing(id.pid) {
    _ = ProcessControl.signal_exact(id.pid, id.start_time, :cont)
  }
}

// Whether it has stopped itself, though it has children and none of them is stopped.
fn is_echoing(pid: Int) -> Bool {
  if best_effort.stat(pid)?.activity != :stopped { return false }
  if procfs.has_tracer(best_effort.status(pid)) { return false }
  threads = best_effort.threads(pid)
  children = threads.flat_map(thread => best_effort.children_of(pid, thread))
  if children.is_empty() or children.any(child => best_effort.stat(child)?.activity == :stopped) {
    return false
  }

  // Somebody else's stop finds it in some other call, if Linux shows one.
  threads.any(thread => {
    call = calls.parse(best_effort.syscall(pid, thread), calls.machine())
    call is none | some(:signal | :outside)
  })
}
