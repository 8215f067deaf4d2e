import system { FakeStdin }
import unix { ProcessControl }

// With so few processes, the steps often name the same one. Two of them have the same pid.
const ids: [Id] = [
  Id { pid: 100, start_time: 7 },
  Id { pid: 100, start_time: 8 },
  Id { pid: 4_194_304, start_time: 1 << 40 },
]

type Choice = Int where 0 <= it <= 2

test "wherever its input ends, the guardian resumes just what's stopped, children first" (
  choices: List<Choice>,
) {
  var told = "", stopped = List<Id>()
  for choice in choices {
    id = ids[choice]
    if stopped.find(id) is some(at) {
      told += line_of(:resumed, id)
      stopped.remove(at)
    } else {
      told += line_of(:stop, id)
      stopped.push(id)
    }
  }

  // One that has ended doesn't keep the others from being resumed.
  for _ in stopped { ProcessControl.signal_exact.answer_next(:failed(:missing)) }
  with Stdin = FakeStdin.new(told) { serve() }
  sent = ProcessControl.signal_exact.calls.map(call => {
    (call.args.pid, call.args.start_time, call.args.what)
  })

  expect sent == stopped.reversed().map(id => (id.pid, id.start_time, unix.SignalKind.cont))
}

test "the command is resumed after the wait for the keeper, however that ends" {
  for _ in 0..2 { ProcessControl.signal_exact.answer_next(:done) }
  ProcessControl.wait_for_exit.answer_next(each(:exited, :timed_out, :failed(:denied)))
  with Stdin = FakeStdin.new(line_of(:keeper, ids[2]) + line_of(:stop, ids[0])) { serve() }
  expect ProcessControl.wait_for_exit.calls.map(call => call.args.pid) == [ids[2].pid]
  expect ProcessControl.signal_exact.calls.map(call => call.args.pid) == [ids[2].pid, ids[0].pid]
}
