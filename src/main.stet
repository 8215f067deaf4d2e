// peak [OPTION...] COMMAND [ARG...]
import cli
import io
import printf
import sockets
import system
import unix
import ./chart { Chart }
import ./command
import ./guardian
import ./linux { Linux }
import ./pause
import ./processes { Processes }
import ./watch

// Processes are only ever stopped by a single watch, which is given the user's allowance.
claim before watch.watch(allowance, _) {
  watch.watch.calls.size == 0
    and any cli.read<Options>(_, _, _, _, _) returned options { allowance == options.pauses }
}

claim never uses pause.take_snapshot except [watch.watch]
claim never uses Processes.stop except [pause.take_snapshot]

// Runs a command, and shows what its memory consisted of at its peak.
data Options {
  pauses: Size = 10,  // pause the command at most N times
  program: cli.Setting,
  arguments: cli.Rest,
}

Options is cli.Cli {
  pauses as "-n --pauses N", program as "COMMAND", arguments as "ARG"
}

// As with env and timeout, this code says that the fault wasn't the command's.
const own_failure: u8 = 125

fn run(options: Options, signals: sockets.SignalQueue) -> command.Ending {
  machine = Linux.new()
  var running = command.start(options.program.setting(), options.arguments.texts())
  var record = with Processes = machine {
    watch.watch(options.pauses, time => running.wait(signals, time)) catch e {
      // The command's work matters more than the report on it.
      while running.wait(signals, 1s) {}
      fail e
    }
  }

  outcome = running.finish()
  record.finish(outcome.kernel_mark)
  picture = Chart.new(record.curve.points, record.length)
  io.print_error(picture.lines().join("\n"))
  io.print_error("Highest total: {printf.format_size(picture.top, :binary)}")
  io.print_error("Usual total: {printf.format_size(record.levels.usual(), :binary)}")
  io.print_error("Kernel's high-water mark: {printf.format_size(record.kernel_mark, :binary)}")
  io.print_error("Pauses: {record.pauses.size} of {options.pauses} allowed")
  outcome.ending
}

fn main() -> u8 {
  if Env.args() is [only] and only == guardian.argument {
    guardian.serve()
    return 0
  }

  options = cli.read<Options>("peak") catch e { return cli.report(e) }
  ending = sockets.receive_signals(
    command.caught_signals,
    signals => run(options, signals),
  ) catch e {
    return match e {
      command.NotStarted(refusal) => {
        reason = system.unquoted_line(refusal.reason)
        io.report(refusal.exit_code, "peak: can't run {options.program.text()}: {reason}")
      }
      io.Error(cause) => io.report(own_failure, "peak: {cause}")
    }
  }

  // A shell only leaves its loop at Ctrl-C if the program ends by that signal.
  if ending == :killed(unix.SignalKind.int.number) { Signals.exit_with_signal(:int) }
  ending.exit_code()
}
