// Starts the user's command, passes signals on to it, and learns how it ended.
import exec
import io
import sockets
import system
import unix { SignalKind }
import ./procfs

// SIGCHLD says that a child may have ended. The rest would end this program, and are the command's
// to answer. SIGXCPU is left out because it's about this program's own time.
pub const caught_signals: List<SignalKind> = SignalKind.all.filter(signal => {
  signal.can_be_received and signal is not :cont | :tstp | :winch | :xcpu
})

pub type Ending = exited(u8) | killed(Int)

// The exit code that a shell would report.
pub fn Ending.exit_code(self) -> u8 {
  claim if self is :exited(code) { result == code }
  claim if self is :killed(signal) { result == 128 + signal }

  match self {
    :exited(code) => code
    :killed(signal) => u8(128 + signal)
  }
}

pub data Outcome {
  ending: Ending,
  // The highest high-water mark of any one process that has ended, in bytes, or 0 if none is known.
  kernel_mark: Size,
}

pub data NotStarted { exit_code: u8, reason: Text }

pub unique type Running {
  child: exec.ChildId,
  // The children that this program had before the command, until each is reaped.
  outsiders: Set<Int>,
  orphans_mark: Size = 0,
}

pub fn start(program: Setting, arguments: [Text]) -> Running {
  claim if succeeds { result.orphans_mark == 0 }

  // Otherwise a process whose parent ends would drop out of sight.
  if Exec.adopt_orphans() is :failed(cause) {
    fail NotStarted { exit_code: 125, reason: "its orphans can't be followed: {cause}" }
  }

  // In this order, one that ends meanwhile is still listed.
  (:ok(living), :ok(ended)) = (Exec.adopted(), Exec.unreaped()) else fail NotStarted {
    exit_code: 125,
    reason: "its orphans can't be told from other processes",
  }

  options = exec.Start {
    input: :inherit,
    output: :inherit,
    error: :inherit,
    group: :inherit,
    passes_inherited_fds: true,
  }

  // It's detached so that hours of its work aren't lost if this program is killed.
  match exec.start_detached(exec.any_program(program, arguments), options) {
    :started(child) => Running { child, outsiders: Set.of(living + ended) }
    :not_runnable => fail NotStarted { exit_code: 126, reason: "it isn't a program" }
    :failed(:missing) => fail NotStarted { exit_code: 127, reason: "no such program" }
    :failed(cause) => fail NotStarted { exit_code: 126, reason: "{cause}" }
  }
}

// Waits for up to `time`, and returns whether the command is still running.
pub fn Running.wait(edit self, signals: sockets.SignalQueue, time: Duration) -> Bool {
  // A signal that's caught is passed on, unless the command has it already.
  claim after sockets.SignalQueue.next(_, _) returned some(signal) {
    signal == :chld
      or has_from_keyboard(signal, _) returned true
      or Exec.signal(old @child, signal, false) called
  }

  // It's sent no other, so it can't be paused from here.
  claim before Exec.signal(_, sent, _) { sockets.SignalQueue.next(_, _) returned some(sent) }

  // The mark of an orphan that's reaped meanwhile is kept until the end.
  claim @orphans_mark >= old @orphans_mark and covers_marks_given(@orphans_mark)
  claim @orphans_mark == old @orphans_mark or is_mark_given(@orphans_mark)

  match signals.next(wait: time) {
    none => {}
    some(:chld) => @reap_orphans()
    // Sending only fails if the command has ended or become another user's.
    some(signal) => if not has_from_keyboard(signal, Exec.pid(@child)) {
      _ = Exec.signal(@child, signal, false)
    }
  }

  not Exec.has_ended(@child)
}

// One that's missed here is still listed at the next call.
fn Running.reap_orphans(edit self) {
  claim @orphans_mark >= old @orphans_mark and covers_marks_given(@orphans_mark)
  claim @orphans_mark == old @orphans_mark or is_mark_given(@orphans_mark)

  :ok(pids) = Exec.unreaped() else return
  for pid in pids {
    :ok(orphan) = Exec.take_adopted(pid) else continue
    is_outsider = @outsiders.swap_remove(pid)
    if not is_outsider { @orphans_mark = max(@orphans_mark, high_water_mark(orphan)) }
    _ = exec.wait_for_end(orphan)
  }
}

// A terminal sends Ctrl-C and Ctrl-\ to its whole foreground group, so the command has them
// already, unless it has left this program's group, as timeout does.
fn has_from_keyboard(signal: SignalKind, command_pid: Int) -> Bool {
  claim if result { signal is :int | :quit }

  if signal is not :int | :quit { return false }
  (some(own), some(command)) = (read_stat(Process.pid()), read_stat(command_pid)) else return false
  own.is_in_foreground and command.group == own.group
}

fn read_stat(pid: Int) -> procfs.Stat? {
  procfs.parse_stat(io.read("/proc/{pid}/stat") catch _ { return none })
}

// Call this once `wait` has returned false.
pub fn Running.finish(take self) -> Outcome {
  // The kernel is asked for the command's mark. That one and the orphans' are all taken in.
  claim Exec.resource_usage(@child) called
  claim result.kernel_mark >= @orphans_mark and covers_marks_given(result.kernel_mark)
  claim result.kernel_mark == @orphans_mark or is_mark_given(result.kernel_mark)

  // The ending is the command's own, and not an orphan's.
  claim any exec.wait_for_end(ended) returned how {
    ended == @child and match result.ending {
      :exited(code) => how is :exited(number) and number == code
      :killed(signal) => how is :killed(number) and number == signal
    }
  }

  @reap_orphans()
  kernel_mark = max(high_water_mark(@child), @orphans_mark)
  ending: Ending = match exec.wait_for_end(@child) {
    :exited(code) => :exited(u8(code))
    :killed(signal) => :killed(signal)
    :gone | :timed_out => panic("the command has ended, and nothing else waits for it")
  }

  Outcome { ending, kernel_mark }
}

// Covers a child that has ended, and the processes that it waited for.
fn high_water_mark(child: exec.Child) -> Size {
  if Exec.resource_usage(child) is :ok(_, _, some(bytes)) { Size(bytes) } else { 0 }
}

spec fn covers_marks_given(mark: Int) -> Bool {
  every Exec.resource_usage(_) returned usage {
    if usage is :ok(_, _, some(bytes)) { bytes <= mark }
  }
}

spec fn is_mark_given(mark: Int) -> Bool {
  any Exec.resource_usage(_) returned usage { usage is :ok(_, _, some(bytes)) and bytes == mark }
}
