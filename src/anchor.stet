// Gives the job's own process group a parent elsewhere in the session, apart from the shell.
//
// The command has to stay in that group, for the terminal's keys and for pipelines. If the watcher
// were the group's only tie to its shell, its death in a pause would bring SIGHUP (see src/keeper).
// So the anchor starts the keeper in the group, and then moves to a group of its own.
//
// Once the shell has ended, that tie has to go too. See src/handover.
import io
import tasks
import unix
import ./best_effort
import ./handover
import ./launch

// The anchor's own work.
pub fn serve(watcher: Int, program: Str, arguments: [Text]) {
  keeper = launch.spawn_helper(:keeper(watcher, program, arguments))

  // Stet has no call for setpgid. With a limit of 0, timeout just moves, runs a child and waits.
  child = launch.helper_command(watcher, :anchors_child(watcher, Exec.pid(keeper)))
  launch.become("timeout", ["0"] + child)
  io.print_error("peak: with no timeout program, the command may be hung up if peak is killed")
}

// The work of the anchor's child. The anchor lasts until this returns.
pub fn hold(watcher: Int, keeper_pid: Int) {
  // It never stops a process, so it can't add a pause.
  claim before ProcessControl.signal_exact(_, _, signal) { signal is :cont | :winch }
  claim before ProcessControl.signal_group(_, signal) { signal == :cont }
  claim never uses ProcessControl except [
    ProcessControl.signal_exact,
    ProcessControl.signal_group,
    ProcessControl.wait_for_exit,
  ]

  id = best_effort.id_of(keeper_pid) else return
  tasks.cancel_when(
    () => handover.outlast_shell(watcher, id),
    () => launch.await_exit(id.pid, id.start_time),
  )
}
