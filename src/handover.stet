// Has the keeper leave the job's session once the job's shell has ended.
//
// The shell's end should orphan the job's group, so that a read of the terminal fails. But the
// anchor ties the group to the session too, so the read would stop the job, with nobody to resume
// it. The keeper's leaving undoes that tie, and sends no SIGHUP, even in a pause. It goes like
// this:
//
// 1. The anchor's child waits for the shell to end, in `outlast_shell`.
// 2. It signals the keeper until that has left, in `ask_keeper_to_leave`.
// 3. The keeper makes sure of the signal by `is_request`, and calls `leave`.
// 4. It starts again in a session of its own, in `serve_apart`.
// 5. The anchor's child resumes what a read has stopped meanwhile, in `resume_readers`.
import exec
import sockets
import tasks
import unix { SignalKind }
import ./best_effort
import ./launch
import ./processes { Id }
import ./procfs
import ./ties

// This signal is harmless if it comes once too often.
pub const request: SignalKind = :winch

const shell_check_interval = 250ms

// A signal to the job has stopped all that it's going to in this time.
const stop_time = 100ms

const leave_check_interval = 1ms

// How long the keeper is given to leave the session, which usually takes a few milliseconds.
const keeper_patience = 2s

// The whole part of the anchor's child. Returns only if it's canceled, or the anchor's end has to
// orphan the job's group.
pub fn outlast_shell(watcher: Int, keeper: Id) {
  var was_stopped = false
  loop {
    is_stopped_now = is_stopped(watcher)
    tie = ties.tie_to_shell(watcher) else break
    was_stopped = is_stopped_now
    await_untying(tie)
    if tasks.is_canceled() { return }
  }

  if is_due_hangup(watcher, keeper, was_stopped) { return }
  if best_effort.living(watcher) is some(job) {
    if not ask_keeper_to_leave(keeper, job.session) { return }
    resume_readers(keeper, job)
  }

  _ = tasks.sleep(forever)
}

// Returns once the process or its parent has ended, or it's time to look again.
fn await_untying(tie: Int) {
  _ = tasks.limit_waits(shell_check_interval, () => {
    tasks.race(() => await_end(tie), () => await_end(best_effort.stat(tie)?.parent else tie))
  })
}

fn await_end(pid: Int) {
  if best_effort.living(pid) is some(stat) { return launch.await_exit(pid, stat.start_time) }
  _ = tasks.sleep(forever)
}

// A job that was stopped when it lost its shell is due a real hangup. One that has only just been
// stopped for using the terminal isn't. That stops the keeper too, which Ctrl-Z doesn't.
fn is_due_hangup(watcher: Int, keeper: Id, was_stopped: Bool) -> Bool {
  if is_stopped(watcher) { _ = tasks.sleep(stop_time) }
  is_stopped(watcher) and (was_stopped or not is_stopped(keeper.pid))
}

// Returns whether it left in time.
fn ask_keeper_to_leave(keeper: Id, session: Int) -> Bool {
  Id { pid, start_time } = keeper
  deadline = Clock.monotonic() + keeper_patience
  while best_effort.living(pid)?.session == session {
    if Clock.monotonic() > deadline { return false }
    _ = ProcessControl.signal_exact(pid, start_time, if is_stopped(pid) { :cont } else { request })
    _ = tasks.sleep(leave_check_interval)
  }

  true
}

// For the keeper. A terminal sends the same signal when it's resized, so the shell is looked for.
pub fn is_request(signal: SignalKind, watcher: Int) -> Bool {
  if signal != request { return false }
  is_anchored = Process.identity().parent != watcher
  is_anchored and ties.tie_to_shell(watcher) is none
}

// For the keeper. Stet has no call for setsid, so it goes by way of the tool, and this only returns
// if there's none.
pub fn leave(watcher: Int, command: exec.ChildId) {
  launch.become("setsid", launch.helper_command(watcher, :keeper_apart(watcher, Exec.pid(command))))
}

// The keeper's work once it has left the job's session. It's still the command's parent, but no
// longer has a handle on it, and its own end can't hang anything up.
pub fn serve_apart(watcher_pid: Int, command_pid: Int) {
  claim never uses ProcessControl except [ProcessControl.wait_for_exit]

  watcher = best_effort.stat(watcher_pid) else return
  sockets.receive_signals(launch.caught_signals, signals => {
    launch.adopt_orphans()
    tasks.cancel_when(
      () => {
        while not launch.reap_all_but(command_pid) and signals.next() is not none {}
      },
      () => launch.await_exit(watcher_pid, watcher.start_time),
    )
  })
}

// A read of the terminal that came before the keeper left has stopped its group. That's the job's,
// or one that the command has made.
fn resume_readers(keeper: Id, job: procfs.Stat) {
  first = best_effort.stat(best_effort.children(keeper.pid).first() else keeper.pid)
  var groups: List<Int> = [job.group]
  if first is some(stat) and stat.session == job.session { groups.push_unique(stat.group) }
  for group in groups {
    if group > 1 and best_effort.group(group).any(member => is_stopped(member)) {
      _ = ProcessControl.signal_group(group, :cont)
    }
  }
}

fn is_stopped(pid: Int) -> Bool { best_effort.stat(pid)?.activity == :stopped }
