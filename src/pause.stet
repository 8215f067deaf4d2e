// Pauses the command once: it stops the processes that can be stopped without harm, reads the
// memory of them all, and resumes those that it stopped. src/attempts decides which go unstopped,
// and src/dumps does the reading.
import io
import tasks
import ./attempts { Attempts, was_seen_moving }
import ./dumps { Dump, is_fully_counted, parse_all, read_if_still, read_memory }
import ./lookout { Finding, Lookout }
import ./processes { Id, Member, Processes, are_same }
import ./snapshot { Count, Snapshot }

const poll_interval = 100us

// If the processes haven't all come to rest in this time, the pause is given up.
const settle_limit = 500ms
const settle_limit_per_process = 1ms

// A process that's spared is given this long to hold still, or to become one that can be stopped.
const spared_patience = 25ms

// There's no snapshot unless the processes were all at rest for the whole reading, since it would
// mix different moments.
pub data Pause { length: Duration, snapshot: Snapshot? }

// Pauses the command once.
pub fn take_snapshot(count: Count) -> Pause {
  // Every process that's stopped is then resumed, even if the reading fails, and no other one is.
  claim after Processes.stop(id) returned :sent { Processes.resume(id) called }
  claim before Processes.resume(id) { Processes.stop(id) returned :sent }

  // It's one pause, and all the reading is done within it.
  claim before Processes.stop(_) { Processes.resume never called }
  claim before Processes.list() { Processes.resume never called }
  claim before Processes.smaps(_) { Processes.resume never called }

  // A process that's found stopped is somebody else's to resume.
  claim before Processes.stop(id) { was_seen_moving(id) }

  // A tracer would see the signal, and a debugger may then end the job.
  claim before Processes.stop(id) { processes.is_traced(id) returned false }

  // A stop would cut short a write that's waiting.
  claim before Processes.stop(id) {
    Lookout.next(_) returned some(Finding { id, is_writing: false })
  }

  // The snapshot is what one reading found, process for process.
  claim read_memory.calls.size <= 1
  claim if succeeds and result.snapshot is some(taken) {
    any read_memory(_, _, _) returned some(dumps) {
      taken.processes.size == dumps.size
        and every at in 0..dumps.size { taken.processes[at].is_reading_of(dumps[at].parse()) }
    }
  }

  // Counting shared pages once never takes it below its largest process. Otherwise all of it
  // counts.
  claim if succeeds and result.snapshot is some(taken) { is_fully_counted(taken, count) }

  start = Clock.monotonic()
  var held = List<Id>(), failure: io.Error? = none
  dumps = stop_and_read(edit held) catch e {
    failure = e
    none
  }

  // Children go first. A parent such as a shell then never finds one of them stopped, and no group
  // is still stopped when its holder can end.
  for at, id in reverse held {
    invariant every i in at..held.size { Processes.resume(held[i]) called }

    _ = Processes.resume(id)
  }

  if failure is some(cause) { fail cause }

  // Parsing waits until now, to keep the pause short.
  length = Clock.monotonic() - start
  Pause { length, snapshot: dumps.map(all => parse_all(all, count)) }
}

// Adds each process that it stops to `held`, parents first.
fn stop_and_read(edit held: List<Id>) -> List<Dump>? {
  claim every Processes.stop(id) returned answer {
    if answer is :sent { held.has(id) }
  }

  claim every id in held { (old held).has(id) or Processes.stop(id) returned :sent }

  // The reading begins with every process at rest, and with totals that were read since.
  claim before read_memory(resting, _, _) {
    last Attempts.survey(_, surveyed) returned survey
      and survey.is_at_rest
      and are_same(resting, surveyed)
  }

  claim before read_memory(resting, _, _) {
    after Attempts.survey(_, _) returned _ { processes.members returned resting }
  }

  // A process is only excused from stopping if it's traced, couldn't be sent the signal, or is
  // spared.
  claim before read_memory(_, attempts, _) { attempts.is_truthful() }

  rest = try bring_to_rest(edit held)
  read_memory(rest.members, rest.attempts, rest.still)
}

// The processes, once each is stopped or excused. `still` has the smaps of those that run on, where
// they could be had.
data Rest { members: List<Member>, attempts: Attempts, still: Map<Id, List<u8>> }

// Goes down the generations, a round for each. Returns none if it's given up.
fn bring_to_rest(edit held: List<Id>) -> Rest? {
  var members = processes.members(), attempts = Attempts {}, spared_until: MonotonicTime? = none
  deadline = Clock.monotonic() + settle_limit + settle_limit_per_process * members.size
  while not members.is_empty() {
    invariant attempts.is_truthful()

    survey = attempts.survey(members)
    for (id, why) in survey.to_excuse {
      invariant attempts.is_truthful()

      attempts.excuse(id, why)
    }

    for id in attempts.parents_of(survey.to_stop, members) { _ = Processes.expect_echo(id) }
    stop_each(survey.to_stop, edit attempts, edit held)

    // A process may have forked just before it stopped, so the list is checked again.
    if survey.is_at_rest {
      resting = processes.members()
      if are_same(resting, members)
          and read_spared(resting, edit attempts, edit spared_until) is some(still) {
        return Rest { members: resting, attempts, still }
      }
    }

    if Clock.monotonic() > deadline { return none }
    _ = tasks.sleep(poll_interval)
    members = processes.members()
  }

  none
}

// Stops each of these processes that isn't waiting in a write.
fn stop_each(ids: [Id], edit attempts: Attempts, edit held: List<Id>) {
  claim attempts.is_truthful_since(old attempts)

  var lookout = Lookout.new(ids)
  while lookout.next() is some(Finding { id, is_writing }) {
    invariant attempts.is_truthful_since(old attempts)
    invariant every other: Id {
      if lookout.has(other) { ids.has(other) }
    }

    if is_writing {
      attempts.excuse(id, :writing)
      continue
    }

    match Processes.stop(id) {
      :sent => {
        held.push(id)
        attempts.note_sent(id)
      }
      :writing => attempts.excuse(id, :writing)
      else => attempts.excuse(id, :refused)
    }
  }
}

// The smaps of the spared processes that held still. If any didn't, this returns none, to ask for
// another round. It does so until the deadline, which the first call sets.
fn read_spared(
  resting: [Member],
  edit attempts: Attempts,
  edit deadline: MonotonicTime?,
) -> Map<Id, List<u8>>? {
  claim every id, attempt in attempts.by_id { (old attempts).by_id.get(id) == attempt }

  unstopped = attempts.worth_reading(resting)
  still = read_if_still(unstopped)
  last_try = deadline else (Clock.monotonic() + spared_patience)
  deadline = last_try
  if still.size == unstopped.size or Clock.monotonic() > last_try { return still }

  // One that's on the move may have finished its write.
  attempts.reconsider(unstopped.filter(id => not still.has(id)))
  none
}
