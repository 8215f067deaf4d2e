// Starts the user's command, passes signals on to it, and learns how it ended.
import exec
import io
import sockets
import system
import unix { SignalKind }
import ./procfs

// The signals that ask a program to stop. They're the command's to answer.
pub const stop_requests: [SignalKind] = [:int, :term, :hup, :quit]

pub type Ending = exited(u8) | killed(Int)

// The exit code that a shell would report.
pub fn Ending.exit_code(self) -> u8 {
  match self {
    :exited(code) => code
    :killed(signal) => u8(128 + signal)
  }
}

pub data Outcome {
  ending: Ending,
  // The highest high-water mark of any one process that has ended, in bytes, or 0 if none is known.
  kernel_mark: Size,
}

pub data NotStarted { exit_code: u8, reason: Text }

pub unique type Running { child: exec.ChildId }

pub fn start(program: Setting, arguments: [Text]) -> Running {
  options = exec.Start {
    input: :inherit,
    output: :inherit,
    error: :inherit,
    group: :inherit,
    passes_inherited_fds: true,
  }

  // It's detached so that hours of its work aren't lost if this program is killed.
  match exec.start_detached(exec.any_program(program, arguments), options) {
    :started(child) => Running { child }
    :not_runnable => fail NotStarted { exit_code: 126, reason: "it isn't a program" }
    :failed(:missing) => fail NotStarted { exit_code: 127, reason: "no such program" }
    :failed(cause) => fail NotStarted { exit_code: 126, reason: "{cause}" }
  }
}

// Waits for up to `time`, and returns whether the command is still running.
pub fn Running.wait(self, signals: sockets.SignalQueue, time: Duration) -> Bool {
  if signals.next(wait: time) is some(signal) and not came_from_keyboard(signal) {
    // This only fails if the command has ended or become another user's.
    _ = Exec.signal(@child, signal, false)
  }

  not Exec.has_ended(@child)
}

// A terminal sends Ctrl-C and Ctrl-\ to its whole foreground group, so the command has them
// already.
fn came_from_keyboard(signal: SignalKind) -> Bool {
  if signal is not :int | :quit { return false }
  stat = io.read("/proc/{Process.pid()}/stat") catch _ { return false }
  procfs.parse_stat(stat) is some(own) and own.is_in_foreground
}

// Call this once `wait` has returned false.
pub fn Running.finish(take self) -> Outcome {
  kernel_mark = high_water_mark(@child)
  ending: Ending = match exec.wait_for_end(@child) {
    :exited(code) => :exited(u8(code))
    :killed(signal) => :killed(signal)
    :gone | :timed_out => panic("the command has ended, and nothing else waits for it")
  }

  Outcome { ending, kernel_mark }
}

// Covers a child that has ended, and the processes that it waited for.
fn high_water_mark(child: exec.Child) -> Size {
  if Exec.resource_usage(child) is :ok(_, _, some(bytes)) { Size(bytes) } else { 0 }
}
