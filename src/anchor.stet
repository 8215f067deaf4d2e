// Gives the job's own process group a parent elsewhere in the session, apart from the shell.
//
// The command has to stay in that group, for the terminal's keys and for pipelines. If the watcher
// were the group's only tie to its shell, its death in a pause would bring SIGHUP (see src/keeper).
// So the anchor starts the keeper in the group, and then moves to a group of its own.
import io
import tasks
import unix
import ./command
import ./keeper
import ./lineage

// The argument that makes this program the anchor. The keeper's own arguments follow it.
pub const argument = "--be-anchor"

// The argument that makes it the anchor's child. The watcher's pid and the keeper's follow it.
pub const hold_argument = "--hold-anchor"

const shell_check_interval = 250ms

// What ties the process's group to a shell, which is to say a parent elsewhere in the session.
// That's the process itself, or a script above it. A group with no tie can't be hung up in this
// way, and mustn't be anchored, since Ctrl-Z would then stop it with nobody to resume it.
pub fn tie_to_shell(pid: Int) -> Int? {
  var tie = pid, below = try lineage.stat(pid)
  while below.parent > 0 {
    // One that's hidden may well be a shell.
    above = lineage.stat(below.parent) else return tie
    if above.group != below.group {
      return if above.session == below.session { tie } else { none }
    }

    tie = below.parent
    below = above
  }

  none
}

// The anchor's own work.
pub fn serve(watcher: Int, words: [Text]) {
  child = command.spawn_copy([keeper.argument, "{watcher}"] + words)

  // Stet has no call for setpgid. With a limit of 0, timeout just moves, runs a child and waits.
  holder: List<Text> = ["/proc/{watcher}/exe", hold_argument, "{watcher}", "{Exec.pid(child)}"]
  command.become("timeout", ["0"] + holder)
  io.print_error("peak: with no timeout program, the command may be hung up if peak is killed")
}

// The anchor lasts until this returns.
pub fn hold(watcher: Int, keeper_pid: Int) {
  claim never uses ProcessControl except [ProcessControl.wait_for_exit]

  id = lineage.id_of(keeper_pid) else return
  loop {
    waited = tasks.limit_waits(
      shell_check_interval,
      () => ProcessControl.wait_for_exit(id.pid, id.start_time),
    )
    if waited is :exited | :failed(_) { return }

    // A job that's stopped, and has lost its shell, is due a real hangup.
    if tie_to_shell(watcher) is none and lineage.stat(watcher)?.activity == :stopped { return }
  }
}
