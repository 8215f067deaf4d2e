// peak [OPTION...] COMMAND [ARG...]
import cli
import exec
import io
import sockets
import system
import unix
import ./anchor
import ./command
import ./forecast { EarlierRun, Forecast }
import ./guardian
import ./handover
import ./history
import ./input { InputFile }
import ./keeper
import ./launch
import ./linux { Linux }
import ./pause
import ./processes { Processes }
import ./report
import ./roles { Role }
import ./snapshot { Count }
import ./watch

// Processes are only ever stopped by a single watch, which is given the user's allowance and count.
claim before watch.watch(allowance, count, _, _, _) {
  watch.watch.calls.size == 0 and any cli.read<Options>(_, _, _, _, _) returned options {
    allowance == options.pauses and count == options.count
  }
}

claim never uses pause.take_snapshot except [watch.watch]
claim never uses Processes.stop except [pause.take_snapshot]
claim never uses Processes.resume except [pause.take_snapshot]

claim never uses ProcessControl except [
  Processes.stop,
  Processes.resume,
  Processes.undo_echoes,
  guardian.serve,
  keeper.serve,
  handover.serve_apart,
  anchor.hold,
  keeper.Keeper.acknowledge,
  command.Running.wait,
]

claim never uses Exec.signal

// Runs a command, and shows what its memory consisted of at its peak.
data Options {
  pauses: Size = 10,     // pause the command at most N times
  count: Count = :once,  // count a shared page once, or in each process's resident total
  input: cli.File?,      // follow the command's position in this file
  top: Size = 8,         // list the N largest processes, regions and programs
  programs: Bool,        // end the report with each program's own peak
  report: cli.File?,     // write the report here, and not to standard error
  history: cli.File?,    // keep earlier runs here, and not in ~/.local/state/peak
  no_history: Bool,      // neither use earlier runs nor save this one
  program: cli.Setting,
  arguments: cli.Rest,
} where history is none or not no_history, "--history and --no-history don't go together"

Options is cli.Cli {
  pauses as "-n --pauses N",
  count as "--count",
  input as "-i --input FILE",
  top as "--top N",
  report as "-o --report FILE",
  history as "--history FILE",
  program as "COMMAND",
  arguments as "ARG"
}

fn Options.words(self) -> List<Text> { List.filled(1, copy @program.text()) + @arguments.texts() }

// As with env and timeout, this code says that the fault wasn't the command's.
const own_failure: u8 = 125

// Two options name the same file.
table Overwrite     | message: LogLine {
  report_on_input   | "--report would overwrite the input"
  report_on_history | "--report would overwrite the history"
  history_on_input  | "--history would overwrite the input"
}

fn run(options: Options) -> command.Ending {
  // The report that's delivered is of what was observed.
  claim before report.text(reported, _) {
    any observe(_, _, _, _) returned observed { identical(reported.record, observed.0) }
  }

  // No program's figure is above the kernel's mark in the same report.
  claim before report.program_list(listed, _) {
    any report.text(reported, _) returned _ {
      identical(listed, reported.record.programs) and listed.are_within(reported.record.kernel_mark)
    }
  }

  // The list of programs only comes after it, and only if it's asked for.
  claim if succeeds {
    any report.text(_, _) returned worded {
      if options.programs {
        any report.program_list(_, _) returned list {
          deliver(text: worded + "\n" + list) returned _
        }
      } else {
        deliver(text: worded) returned _
      }
    }
  }

  claim if succeeds {
    any observe(_, _, _, _) returned observed { result == observed.1 }
  }

  // A run is aimed by its own count's runs, and saved as one of them.
  claim before forecast.predict(_, count, _) { count == options.count }
  claim before history.add(_, saved) { saved.count == options.count }

  words = options.words()
  refuse_overwrites(options)
  file = if options.input is some(named) { InputFile.find(named.path()) } else { none }
  input_size = file?.size else 0
  past = open_history(options, words) catch e {
    io.print_error("peak: earlier runs aren't used: {e}")
    none
  }

  expected = if past is some(known) {
    forecast.predict(known.runs, options.count, input_size)
  } else {
    none
  }

  (record, ending) = sockets.receive_signals(launch.caught_signals, signals => {
    observe(options, file, expected, signals)
  })

  if file is not none and not record.was_input_seen {
    io.print_error("peak: the command was never seen with its input open")
  }

  learned = EarlierRun {
    count: options.count,
    input_size,
    usual: record.levels.usual(),
    plateau: record.plateau.level,
    curve: record.curve.points,
  }

  if past is some(known) and history.is_worth_keeping(learned, ending == :exited(0), expected) {
    history.add(known.file, learned) catch e { io.print_error("peak: this run wasn't saved: {e}") }
  }

  finished = report.Run {
    command_line: words.join(" "),
    ending,
    allowance: options.pauses,
    count: options.count,
    expected,
    record,
  }

  var text = report.text(finished, options.top)
  if options.programs {
    text = text + "\n" + report.program_list(finished.record.programs, options.top)
  }

  deliver(text, options.report?.path())
  ending
}

// Runs the command to its end.
fn observe(
  options: Options,
  file: InputFile?,
  expected: Forecast?,
  signals: sockets.SignalQueue,
) -> (watch.Record, command.Ending) {
  // The record has all that the watch captured, and the higher of its mark and the final one, which
  // is all that shows a peak after the last sample.
  claim if succeeds {
    any watch.watch(_, _, _, _, _) returned watched {
      identical(result.0.captures, watched.captures)
        and any command.Running.finish(_) returned outcome {
          result.0.kernel_mark == max(watched.kernel_mark, outcome.kernel_mark)
            and result.1 == outcome.ending
        }
    }
  }

  // The curve is what the watch saw. What's learned afterwards has no time to be drawn at.
  claim if succeeds {
    any watch.watch(_, _, _, _, _) returned watched { identical(result.0.curve, watched.curve) }
  }

  // So are the programs' figures. The final mark goes to none of them.
  claim if succeeds {
    any watch.watch(_, _, _, _, _) returned watched {
      identical(result.0.programs, watched.programs)
    }
  }

  claim if succeeds { result.0.programs.are_within(result.0.kernel_mark) }

  var machine = Linux.new(options.count)
  var running = command.start(options.program.text(), options.arguments.texts())
  machine.follow(running.keeper)
  var record = with Processes = take machine {
    watch.watch(
      options.pauses,
      options.count,
      file,
      expected,
      time => running.wait(signals, time),
    ) catch e {
      // The command's work matters more than the report on it.
      while running.wait(signals, 1s) {}
      fail e
    }
  }

  outcome = running.finish()
  record.finish(outcome.kernel_mark)
  (record, outcome.ending)
}

data Past { file: Path, runs: List<EarlierRun> }

fn open_history(options: Options, words: [Text]) -> Past? {
  if options.no_history { return none }
  file = try (options.history?.path() else history.default_file(words, options.input?.text()))
  Past { runs: history.load(file), file }
}

fn refuse_overwrites(options: Options) {
  if are_one_file(options.report, options.input) { fail Overwrite.report_on_input }
  if are_one_file(options.report, options.history) { fail Overwrite.report_on_history }
  if are_one_file(options.history, options.input) { fail Overwrite.history_on_input }
}

// Neither has to exist yet. One that can't be looked up can't be used either, which is reported
// when it's tried.
fn are_one_file(first: cli.File?, second: cli.File?) -> Bool {
  (some(one), some(other)) = (first?.path(), second?.path()) else return false
  (io.is_same_file(one, other) or (io.is_within(one, other) and io.is_within(other, one))) catch _ {
    false
  }
}

// Standard output is the command's, so the report goes to standard error unless a file is named.
fn deliver(text: Str, file: Path?) {
  if file is none { return io.print_error(text.trim_end()) }
  io.save_or_print(file, add => add(text)) catch e {
    // The run may have taken hours, so its report isn't thrown away.
    io.print_error(text.trim_end())
    fail e
  }
}

fn report_refusal(program: Str, refusal: launch.NotStarted) -> u8 {
  reason = system.unquoted_line(refusal.reason)
  io.report(refusal.exit_code, "peak: can't run {program}: {reason}")
}

// Does the work of one of this program's other processes.
fn serve_as(role: Role) -> u8 {
  match role {
    :guardian => guardian.serve()
    :anchor(watcher, program, arguments) => {
      anchor.serve(watcher, program, arguments) catch e { return report_refusal(program, e) }
    }
    :anchors_child(watcher, keeper_pid) => anchor.hold(watcher, keeper_pid)
    :keeper(watcher, program, arguments) => {
      keeper.serve(watcher, program, arguments) catch e { return report_refusal(program, e) }
    }
    :keeper_apart(watcher, command_pid) => {
      handover.serve_apart(watcher, command_pid) catch _ { return own_failure }
    }
  }

  0
}

fn main() -> u8 {
  // Unless this program itself fails, its exit code is the command's.
  claim every run(_) returned ending { result == ending.exit_code() }

  if roles.parse(Env.args().map(word => copy word.text())) is some(role) { return serve_as(role) }

  options = cli.read<Options>("peak") catch e { return cli.report(e) }
  ending = run(options) catch e {
    return match e {
      launch.NotStarted(refusal) => report_refusal(options.program.text(), refusal)
      keeper.Refused(refusal) => refusal.exit_code
      Overwrite(clash) => cli.report(cli.invalid("peak", clash.message))
      io.Error(cause) => io.report(own_failure, "peak: {cause}")
    }
  }

  // A shell only leaves its loop at Ctrl-C if the program ends by that signal.
  if ending == :killed(unix.SignalKind.int.number) { Signals.exit_with_signal(:int) }
  ending.exit_code()
}
