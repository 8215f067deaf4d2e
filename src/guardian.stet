// A second copy of this program, which resumes the command if the first is killed during a pause.
// It's told of each stop before the signal is sent, and acts when its input ends.
import exec
import io
import net
import tasks
import unix
import ./echoes { Echoes }
import ./launch { NotStarted }
import ./processes { Id }

// How long a resume waits for the keeper to leave. That takes a few milliseconds, unless a script
// that ran this program runs on, and then the terminal is still the job's.
const keeper_patience = 300ms

pub unique type Guardian { child: exec.ChildId, pipe: net.ConnId } cleanup dismiss(child, pipe)

pub fn Guardian.start() -> Guardian {
  // In a session of its own, it's spared by a signal to this program's group. Only src/launch may
  // run a command line that isn't written out, so this one repeats the role's word.
  options = exec.Start { input: :pipe, input_permit: exec.any_input(), group: :new_session }
  :started(child) = exec.start_detached("/proc/self/exe --be-guardian", options)
    else fail NotStarted { exit_code: 125, reason: "the guardian of its pauses didn't start" }
  Guardian { child, pipe: Exec.stream(child, :input) else panic("the input is a pipe") }
}

fn dismiss(child: exec.ChildId, pipe: net.ConnId) {
  Net.close(pipe)
  _ = exec.wait_for_end(child)
}

// What it's told of a process, on the line "NEWS PID START_TIME".
type News =
  | keeper
  | stop     // It's about to be stopped.
  | resumed  // It has been resumed, or wasn't stopped after all.
  | echo     // It may stop itself, since a child of its is about to be stopped.
  | quiet    // The time for that is over.

pub fn Guardian.knows_keeper(self, id: Id) { @send(:keeper, id) }

pub fn Guardian.will_stop(self, id: Id) { @send(:stop, id) }

pub fn Guardian.has_resumed(self, id: Id) { @send(:resumed, id) }

pub fn Guardian.expects_echo(self, id: Id) { @send(:echo, id) }

pub fn Guardian.expects_no_echo(self, id: Id) { @send(:quiet, id) }

// If someone has killed the guardian, this program still resumes what it stops.
fn Guardian.send(self, news: News, id: Id) {
  @pipe.add(line_of(news, id)) catch _ {}
}

fn line_of(news: News, id: Id) -> Text { "{news.name} {id.pid} {id.start_time}\n" }

fn parse(line: [u8]) -> (News, Id)? {
  [name, pid_text, start_text] = line.words().list() else return none
  pid = try pid_text.to_int()
  if pid <= 1 { return none }
  (try News.from_name(try name.utf8()), Id { pid, start_time: try start_text.to_int() })
}

// The guardian's own work.
pub fn serve() {
  // It only ever resumes, so it can't add a pause to those that are counted.
  claim before ProcessControl.signal_exact(_, _, signal) { signal == :cont }
  claim never uses ProcessControl except [ProcessControl.signal_exact, ProcessControl.wait_for_exit]

  var held = List<Id>(), keeper: Id? = none, echoes = Echoes.new()

  // However the input ends, what's still held has to be resumed.
  io.each_stdin_line(line => note(edit held, edit keeper, edit echoes, line)) catch _ {}

  // Until the keeper has left, a command that read the terminal would be stopped, with no shell to
  // resume it. The keeper may have been stopped with the job.
  if keeper is some(id) {
    _ = ProcessControl.signal_exact(id.pid, id.start_time, :cont)
    _ = tasks.limit_waits(
      keeper_patience,
      () => ProcessControl.wait_for_exit(id.pid, id.start_time),
    )
  }

  for id in reverse held {
    _ = ProcessControl.signal_exact(id.pid, id.start_time, :cont)
    echoes.settle(id)
  }

  echoes.see_out()
}

fn note(edit held: List<Id>, edit keeper: Id?, edit echoes: Echoes, line: [u8]) {
  (news, id) = parse(line) else return
  match news {
    :keeper => keeper = id
    :stop => held.push(id)
    :resumed => held.retain(other => other != id)
    :echo => echoes.expect_from(id)
    :quiet => echoes.forget(id)
  }
}

test "only a process that's still stopped is held" {
  var held = List<Id>(), keeper: Id? = none, echoes = Echoes.new()
  told: List<Text> = ["stop 10 5", "stop 11 6", "resumed 11 6", "resumed 10 4"]
  for line in told + ["stop 1 0", "stop 12", "unknown 10 5"] {
    note(edit held, edit keeper, edit echoes, line)
  }

  expect held == [Id { pid: 10, start_time: 5 }]
}
