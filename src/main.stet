// peak [OPTION...] COMMAND [ARG...]
import cli
import io
import printf
import sockets
import system
import unix
import ./command

// Runs a command, and shows what its memory consisted of at its peak.
data Options { program: cli.Setting, arguments: cli.Rest }

Options is cli.Cli { program as "COMMAND", arguments as "ARG" }

fn run(options: Options, signals: sockets.SignalQueue) -> command.Ending {
  running = command.start(options.program.setting(), options.arguments.texts())
  while running.wait(signals, 10ms) {}
  outcome = running.finish()
  io.print_error("Kernel's high-water mark: {printf.format_size(outcome.kernel_mark, :binary)}")
  outcome.ending
}

fn main() -> u8 {
  options = cli.read<Options>("peak") catch e { return cli.report(e) }
  ending = sockets.receive_signals(
    command.stop_requests,
    signals => run(options, signals),
  ) catch e {
    reason = system.unquoted_line(e.reason)
    return io.report(e.exit_code, "peak: can't run {options.program.text()}: {reason}")
  }

  // A shell only leaves its loop at Ctrl-C if the program ends by that signal.
  if ending == :killed(unix.SignalKind.int.number) { Signals.exit_with_signal(:int) }
  ending.exit_code()
}
