// A second copy of this program, which resumes the command if the first is killed during a pause.
// It's told of each stop before the signal is sent, and acts when its input ends.
import exec
import io
import net
import tasks
import unix
import ./echoes { Echoes }
import ./launch { NotStarted }
import ./processes { Id }

// How long a resume waits for the keeper to leave. That takes a few milliseconds, unless a script
// that ran this program runs on, and then the terminal is still the job's.
const keeper_patience = 300ms

pub unique type Guardian { child: exec.ChildId, pipe: net.ConnId } cleanup dismiss(child, pipe)

pub fn Guardian.start() -> Guardian {
  // In a session of its own, it's spared by a signal to this program's group. Only src/launch may
  // run a command line that isn't written out, so this one repeats the role's word.
  options = exec.Start { input: :pipe, input_permit: exec.any_input(), group: :new_session }
  :started(child) = exec.start_detached("/proc/self/exe --be-guardian", options)
    else fail NotStarted { exit_code: 125, reason: "the guardian of its pauses didn't start" }
  Guardian { child, pipe: Exec.stream(child, :input) else panic("the input is a pipe") }
}

fn dismiss(child: exec.ChildId, pipe: net.ConnId) {
  Net.close(pipe)
  _ = exec.wait_for_end(child)
}

pub fn Guardian.knows_keeper(self, id: Id) { @send(keeper_line(id)) }

pub fn Guardian.will_stop(self, id: Id) { @send(stop_line(id)) }

pub fn Guardian.has_resumed(self, id: Id) { @send(resumed_line(id)) }

pub fn Guardian.expects_echo(self, id: Id) { @send("echo {id.pid} {id.start_time}\n") }

pub fn Guardian.expects_no_echo(self, id: Id) { @send("quiet {id.pid} {id.start_time}\n") }

fn keeper_line(id: Id) -> Text { "keeper {id.pid} {id.start_time}\n" }

fn stop_line(id: Id) -> Text { "stop {id.pid} {id.start_time}\n" }

fn resumed_line(id: Id) -> Text { "resumed {id.pid} {id.start_time}\n" }

// If someone has killed the guardian, this program still resumes what it stops.
fn Guardian.send(self, line: Str) {
  @pipe.add(line) catch _ {}
}

// The guardian's own work.
pub fn serve() {
  // It only ever resumes, so it can't add a pause to those that are counted.
  claim before ProcessControl.signal_exact(_, _, signal) { signal == :cont }
  claim never uses ProcessControl except [ProcessControl.signal_exact, ProcessControl.wait_for_exit]

  var held = List<Id>(), keeper: Id? = none, echoes = Echoes.new()

  // However the input ends, what's still held has to be resumed.
  io.each_stdin_line(line => note(edit held, edit keeper, edit echoes, line)) catch _ {}

  // Until the keeper has left, a command that read the terminal would be stopped, with no shell to
  // resume it. The keeper may have been stopped with the job.
  if keeper is some(id) {
    _ = ProcessControl.signal_exact(id.pid, id.start_time, :cont)
    _ = tasks.limit_waits(
      keeper_patience,
      () => ProcessControl.wait_for_exit(id.pid, id.start_time),
    )
  }

  for id in reverse held {
    _ = ProcessControl.signal_exact(id.pid, id.start_time, :cont)
    echoes.settle(id)
  }

  echoes.see_out()
}

fn note(edit held: List<Id>, edit keeper: Id?, edit echoes: Echoes, line: [u8]) {
  [verb, pid_text, start_text] = line.words().list() else return
  (some(pid), some(start_time)) = (pid_text.to_int(), start_text.to_int()) else return
  if pid <= 1 { return }
  id = Id { pid, start_time }
  match verb.utf8_lossy() {
    "keeper" => keeper = id
    "stop" => held.push(id)
    "echo" => echoes.expect_from(id)
    "quiet" => echoes.forget(id)
    else => held.retain(other => other != id)
  }
}

test "only a process that's still stopped is held" {
  var held = List<Id>(), keeper: Id? = none, echoes = Echoes.new()
  for line in ["stop 10 5", "stop 11 6", "resumed 11 6", "resumed 10 4", "stop 1 0", "stop 12"] {
    note(edit held, edit keeper, edit echoes, line)
  }

  expect held == [Id { pid: 10, start_time: 5 }]
}
