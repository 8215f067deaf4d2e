// Gives the job's own process group a parent elsewhere in the session, apart from the shell.
//
// The command has to stay in that group, for the terminal's keys and for pipelines. If the watcher
// were the group's only tie to its shell, its death in a pause would bring SIGHUP (see src/keeper).
// So the anchor starts the keeper in the group, and then moves to a group of its own.
//
// Once the shell has ended, that tie has to go too, or a read of the terminal would stop the job.
import io
import tasks
import unix
import ./best_effort
import ./launch
import ./processes { Id }
import ./procfs
import ./ties

const shell_check_interval = 250ms

// A signal to the job has stopped all that it's going to in this time.
const stop_time = 100ms

const leave_check_interval = 1ms

// How long the keeper is given to leave the session, which usually takes a few milliseconds.
const keeper_patience = 2s

fn is_stopped(pid: Int) -> Bool { best_effort.stat(pid)?.activity == :stopped }

// The anchor's own work.
pub fn serve(watcher: Int, program: Str, arguments: [Text]) {
  keeper = launch.spawn_helper(:keeper(watcher, program, arguments))

  // Stet has no call for setpgid. With a limit of 0, timeout just moves, runs a child and waits.
  child = launch.helper_command(watcher, :anchors_child(watcher, Exec.pid(keeper)))
  launch.become("timeout", ["0"] + child)
  io.print_error("peak: with no timeout program, the command may be hung up if peak is killed")
}

// The anchor lasts until this returns.
pub fn hold(watcher: Int, keeper_pid: Int) {
  // It never stops a process, so it can't add a pause.
  claim before ProcessControl.signal_exact(_, _, signal) { signal is :cont | :winch }
  claim before ProcessControl.signal_group(_, signal) { signal == :cont }
  claim never uses ProcessControl except [
    ProcessControl.signal_exact,
    ProcessControl.signal_group,
    ProcessControl.wait_for_exit,
  ]

  id = best_effort.id_of(keeper_pid) else return
  tasks.cancel_when(
    () => outlast_shell(watcher, id),
    () => launch.await_exit(id.pid, id.start_time),
  )
}

// Returns only if it's canceled, or the anchor's end has to orphan the job's group.
fn outlast_shell(watcher: Int, keeper_id: Id) {
  var was_stopped = false
  loop {
    is_stopped_now = is_stopped(watcher)
    tie = ties.tie_to_shell(watcher) else break
    was_stopped = is_stopped_now
    await_untying(tie)
    if tasks.is_canceled() { return }
  }

  // A job that was stopped when it lost its shell is due a real hangup. One that has only just been
  // stopped for using the terminal isn't. That stops the keeper too, which Ctrl-Z doesn't.
  if is_stopped(watcher) { _ = tasks.sleep(stop_time) }
  if is_stopped(watcher) and (was_stopped or not is_stopped(keeper_id.pid)) { return }
  if best_effort.living(watcher) is some(stat) and not cast_off(keeper_id, stat) { return }
  _ = tasks.sleep(forever)
}

// Returns once the process or its parent has ended, or it's time to look again.
fn await_untying(tie: Int) {
  _ = tasks.limit_waits(shell_check_interval, () => {
    tasks.race(() => await_end(tie), () => await_end(best_effort.stat(tie)?.parent else tie))
  })
}

fn await_end(pid: Int) {
  if best_effort.living(pid) is some(stat) { return launch.await_exit(pid, stat.start_time) }
  _ = tasks.sleep(forever)
}

// Has the keeper leave the session. That orphans the job's group, as the shell's end should have,
// so a read of the terminal then fails. It sends no SIGHUP, even in a pause. Returns whether it
// left.
fn cast_off(keeper_id: Id, watcher: procfs.Stat) -> Bool {
  Id { pid, start_time } = keeper_id
  deadline = Clock.monotonic() + keeper_patience
  while best_effort.living(pid)?.session == watcher.session {
    if Clock.monotonic() > deadline { return false }
    _ = ProcessControl.signal_exact(pid, start_time, if is_stopped(pid) { :cont } else { :winch })
    _ = tasks.sleep(leave_check_interval)
  }

  // A read that came before that has stopped its group. The command may have made its own.
  first = best_effort.stat(best_effort.children(pid).first() else pid)
  var groups: List<Int> = [watcher.group]
  if first is some(stat) and stat.session == watcher.session { groups.push_unique(stat.group) }
  for group in groups {
    if group > 1 and best_effort.group(group).any(member => is_stopped(member)) {
      _ = ProcessControl.signal_group(group, :cont)
    }
  }

  true
}
