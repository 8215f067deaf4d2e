// Starts programs and waits for them, for the watcher and its helpers alike.
import exec
import tasks
import unix { SignalKind }
import ./roles { Role }

// SIGCHLD says that a child may have ended. The rest would end this program, and are the command's
// to answer. SIGXCPU is left out because it's about this program's own time.
pub const caught_signals: List<SignalKind> = SignalKind.all.filter(signal => {
  signal.can_be_received and signal is not :cont | :tstp | :winch | :xcpu
})

pub data NotStarted { exit_code: u8, reason: Text }

// Otherwise a process whose parent ends would drop out of sight.
pub fn adopt_orphans() {
  if Exec.adopt_orphans() is :failed(cause) {
    fail NotStarted { exit_code: 125, reason: "its orphans can't be followed: {cause}" }
  }
}

// Starts a program in this one's group, with all that this one inherited.
pub fn spawn(program: Str, arguments: [Text]) -> exec.ChildId {
  options = exec.Start {
    input: :inherit,
    output: :inherit,
    error: :inherit,
    group: :inherit,
    passes_inherited_fds: true,
  }

  // It's detached so that hours of its work aren't lost if this program is killed.
  match exec.start_detached(exec.any_program(program, arguments), options) {
    :started(child) => child
    :not_runnable => fail NotStarted { exit_code: 126, reason: "it isn't a program" }
    :failed(:missing) => fail NotStarted { exit_code: 127, reason: "no such program" }
    :failed(cause) => fail NotStarted { exit_code: 126, reason: "{cause}" }
  }
}

pub fn spawn_helper(role: Role) -> exec.ChildId {
  spawn("/proc/self/exe", role.words()) catch e {
    fail NotStarted { exit_code: 125, reason: "its keeper didn't start: {e.reason}" }
  }
}

// The command line by which one of the system's tools can start a helper. To such a tool,
// /proc/self/exe would be the tool itself.
pub fn helper_command(watcher: Int, role: Role) -> List<Text> {
  ["/proc/{watcher}/exe"] + role.words()
}

// Turns this process into one of the system's tools, with no streams. Returns only if there's none.
pub fn become(tool: Str, arguments: [Text]) {
  options = exec.Start {
    input: :discard,
    output: :discard,
    error: :discard,
    settings: [exec.unset("*")],
  }

  for program in ["/usr/bin/{tool}", tool] {
    _ = exec.replace(exec.any_program(program, arguments), options)
  }
}

// If the process can't be waited for, this waits until it's canceled.
pub fn await_exit(pid: Int, start_time: Int) {
  if ProcessControl.wait_for_exit(pid, start_time) is :failed(_) { _ = tasks.sleep(forever) }
}

// Reaps the orphans that have ended, apart from `kept`. Returns whether that one has ended.
pub fn reap_all_but(kept: Int?) -> Bool {
  :ok(pids) = Exec.unreaped() else return false
  for pid in pids {
    if pid != kept and Exec.take_adopted(pid) is :ok(orphan) { _ = exec.wait_for_end(orphan) }
  }

  pids.any(pid => pid == kept)
}
