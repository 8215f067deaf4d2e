// Stops all the command's processes, reads their memory, and resumes them.
import io
import tasks
import ./lookout { Finding, Lookout }
import ./processes { Id, Member, Processes }
import ./procfs
import ./sharing
import ./snapshot { Count, ProcessMemory, Region, Snapshot }

const poll_interval = 100us

// A blocked process can't stop until its wait ends, but it can't run either. It's given this long,
// which lets a parent that waits in vfork stop properly.
const blocked_patience = 50ms

// If the processes haven't all come to rest in this time, the pause is given up.
const settle_limit = 500ms
const settle_limit_per_process = 1ms

// A process that's spared is given this long to hold still, or to become one that can be stopped.
const spared_patience = 25ms

// There's no snapshot unless the processes were all at rest for the whole reading, since it would
// mix different moments.
pub data Pause { length: Duration, snapshot: Snapshot? }

// Pauses the command once.
pub fn take_snapshot(count: Count) -> Pause {
  // Every process that's stopped is then resumed, even if the reading fails, and no other one is.
  claim after Processes.stop(id) returned :sent { Processes.resume(id) called }
  claim before Processes.resume(id) { Processes.stop(id) returned :sent }

  // It's one pause, and all the reading is done within it.
  claim before Processes.stop(_) { Processes.resume never called }
  claim before Processes.list() { Processes.resume never called }
  claim before Processes.smaps(_) { Processes.resume never called }

  // A process that's found stopped is somebody else's to resume.
  claim before Processes.stop(id) { was_seen_moving(id) }

  // A tracer would see the signal, and a debugger may then end the job.
  claim before Processes.stop(id) { processes.is_traced(id) returned false }

  // A stop would cut short a write that's waiting.
  claim before Processes.stop(id) {
    Lookout.next(_) returned some(Finding { id, is_writing: false })
  }

  // The snapshot is what one reading found, process for process.
  claim read_memory.calls.size <= 1
  claim if succeeds and result.snapshot is some(taken) {
    any read_memory(_, _, _) returned some(dumps) {
      taken.processes.size == dumps.size
        and every at in 0..dumps.size { taken.processes[at].is_reading_of(dumps[at].parse()) }
    }
  }

  // Counting shared pages once never takes it below its largest process. Otherwise all of it
  // counts.
  claim if succeeds and result.snapshot is some(taken) { is_fully_counted(taken, count) }

  start = Clock.monotonic()
  var held = List<Id>(), failure: io.Error? = none
  dumps = stop_and_read(edit held) catch e {
    failure = e
    none
  }

  // Children go first. A parent such as a shell then never finds one of them stopped, and no group
  // is still stopped when its holder can end.
  for at, id in reverse held {
    invariant every i in at..held.size { Processes.resume(held[i]) called }

    _ = Processes.resume(id)
  }

  if failure is some(cause) { fail cause }

  // Parsing waits until now, to keep the pause short.
  length = Clock.monotonic() - start
  Pause { length, snapshot: dumps.map(all => parse_all(all, count)) }
}

// `resident` is its total at the pause's moment, which is the member's own if it was at rest.
data Dump { member: Member, resident: Size, smaps: List<u8> }

// Adds each process that it stops to `held`, parents first.
fn stop_and_read(edit held: List<Id>) -> List<Dump>? {
  claim every Processes.stop(id) returned answer {
    if answer is :sent { held.has(id) }
  }

  claim every id in held { (old held).has(id) or Processes.stop(id) returned :sent }

  // The reading begins with every process at rest, and with totals that were read since.
  claim before read_memory(resting, _, _) {
    last Attempts.survey(_, surveyed) returned survey
      and survey.is_at_rest
      and are_same(resting, surveyed)
  }

  claim before read_memory(resting, _, _) {
    after Attempts.survey(_, _) returned _ { processes.members returned resting }
  }

  // A process is only excused from stopping if it's traced, couldn't be sent the signal, or is
  // spared.
  claim before read_memory(_, attempts, _) { attempts.is_truthful() }

  var members = processes.members(), attempts = Attempts {}, given_until: MonotonicTime? = none
  deadline = Clock.monotonic() + settle_limit + settle_limit_per_process * members.size
  while not members.is_empty() {
    invariant attempts.is_truthful()

    survey = attempts.survey(members)
    for id in survey.traced {
      invariant attempts.is_truthful()

      attempts.note_traced(id)
    }

    for id in survey.to_spare {
      invariant attempts.is_truthful()

      attempts.spare(id)
    }

    for id in attempts.parents_of(survey.to_stop, members) { _ = Processes.expect_echo(id) }
    var lookout = Lookout.new(survey.to_stop)
    while lookout.next() is some(Finding { id, is_writing }) {
      invariant attempts.is_truthful()
      invariant every other: Id {
        if lookout.has(other) { survey.to_stop.has(other) }
      }

      if is_writing {
        attempts.spare(id)
        continue
      }

      match Processes.stop(id) {
        :sent => {
          held.push(id)
          attempts.by_id[id] = :sent(Clock.monotonic())
        }
        :writing => attempts.spare(id)
        else => attempts.by_id[id] = :refused
      }
    }

    // A process may have forked just before it stopped, so the list is checked again.
    if survey.is_at_rest {
      resting = processes.members()
      if are_same(resting, members) {
        unstopped = attempts.worth_reading(resting)
        still = read_if_still(unstopped)
        last_try = given_until else (Clock.monotonic() + spared_patience)
        given_until = last_try
        if still.size == unstopped.size or Clock.monotonic() > last_try {
          return read_memory(resting, attempts, still)
        }

        // One that's on the move may have finished its write.
        attempts.reconsider(unstopped.filter(id => not still.has(id)))
        prove attempts.is_truthful()
      }
    }

    if Clock.monotonic() > deadline { return none }
    _ = tasks.sleep(poll_interval)
    members = processes.members()
  }

  none
}

// `still` has the smaps of those that go unstopped, where they could be had.
fn read_memory(members: [Member], attempts: Attempts, still: Map<Id, List<u8>>) -> List<Dump>? {
  // It only counts if, once the last was read, the same processes were still at rest.
  claim if succeeds and result is not none {
    after Processes.smaps(_) returned _ {
      (any Attempts.survey(_, surveyed) returned survey {
        identical(surveyed, members) and survey.is_at_rest
      }) and any processes.members() returned now { are_same(now, members) }
    }
  }

  // Each process is there once, with the regions that were just read from it.
  claim if succeeds and result is some(dumps) {
    every id: Id {
      dumps.count(dump => dump.member.id == id) <= members.count(member => member.id == id)
    }
  }

  claim if succeeds and result is some(dumps) {
    every member in members {
      member.mirrors_parent
        or member.twin_of is not none
        or any dump in dumps { dump.member == member }
    }
  }

  claim if succeeds and result is some(dumps) {
    every dump in dumps {
      dump.member.twin_of is none
        and (was_read(dump) or any member in members {
          member.owner() == dump.member.id
            and attempts.by_id.get(member.id) is some(:refused | :traced | :spared)
        })
    }
  }

  // A memory may be changing if any process that has it goes unstopped.
  running = owners(members.filter(member => attempts.is_excused(member.id)))
  unstopped = processes.held_by_each(running.keys())
  prove every id in running {
    any member in members { member.owner() == id and attempts.is_excused(member.id) }
  }

  var dumps = List<Dump>()
  for member in members {
    if member.twin_of is not none or borrows_memory(member, members, attempts) { continue }
    is_running = running.has(member.id)
    dumps.push(
      if is_running {
        Dump { member, resident: unstopped[member.id], smaps: still.get(member.id) else [] }
      } else {
        Dump { member, resident: member.resident, smaps: processes.smaps(member.id) }
      }
    )
  }

  // Someone else may have resumed or killed a process meanwhile.
  is_one_moment = attempts.survey(members).is_at_rest and are_same(processes.members(), members)
  if is_one_moment and not dumps.is_empty() { dumps } else { none }
}

fn owners(members: [Member]) -> Set<Id> {
  claim every id in result {
    any member in members { member.owner() == id }
  }

  Set.of(members.map(member => member.owner()))
}

// The smaps of each of these running processes, if its memory held still while all were read.
fn read_if_still(ids: [Id]) -> Map<Id, List<u8>> {
  before = ids.map(id => processes.usage(id))
  found = ids.map(id => processes.smaps(id))
  var still = Map<Id, List<u8>>()
  for at, id in ids {
    if processes.usage(id) == before[at] { still[id] = found[at] }
  }

  still
}

spec fn was_read(dump: Dump) -> Bool {
  any processes.smaps(id) returned smaps { id == dump.member.id and smaps == dump.smaps }
}

// Whether no process came or went between two lists.
fn are_same(first: [Member], second: [Member]) -> Bool {
  claim if result {
    every one in first {
      any other in second { one.id == other.id }
    }
  }

  claim if result {
    every other in second {
      any one in first { one.id == other.id }
    }
  }

  Set.of(first.map(member => member.id)) == Set.of(second.map(member => member.id))
}

// A child of vfork uses its parent's memory, and its parent is blocked meanwhile. A parent that
// isn't at rest can't confirm that, so it's taken on trust, as in a sample.
fn borrows_memory(child: Member, members: [Member], attempts: Attempts) -> Bool {
  if not child.mirrors_parent { return false }
  parent = members.first_where(member => member.id.pid == child.parent) else return false
  if attempts.is_excused(parent.id) { return true }
  processes.are_alike(child.resident, parent.resident) and processes.activity(parent.id) == :blocked
}

spec fn is_fully_counted(taken: Snapshot, count: Count) -> Bool {
  if count == :once and taken.processes.size > 1 {
    sharing.covers_each(taken.processes)
  } else {
    every process in taken.processes {
      every region in process.regions { region.elsewhere == 0 }
    }
  }
}

fn parse_all(dumps: [Dump], count: Count) -> Snapshot {
  claim is_fully_counted(result, count)
  claim result.processes.size == dumps.size
    and every at in 0..dumps.size { result.processes[at].is_reading_of(dumps[at].parse()) }

  parsed = dumps.map(dump => dump.parse())
  if count == :once and dumps.size > 1 {
    counted = sharing.count_once(parsed)
    return Snapshot {
      quick_total: Size(counted.sum(process => process.counted())),
      processes: counted,
    }
  }

  Snapshot {
    processes: parsed,
    quick_total: processes.total_resident(dumps.map(dump => Member {
      ..dump.member,
      resident: dump.resident,
    })),
  }
}

// A process that hides its regions, as one under sudo does, still counts with its total.
fn Dump.parse(self) -> ProcessMemory {
  claim every region in result.regions { region.elsewhere == 0 }

  Member { id, name, .. } = @member
  regions = match procfs.parse_smaps(@smaps) {
    some(found) if not found.is_empty() => found
    else => [Region { kind: :unreadable, resident: @resident, proportional: @resident }]
  }

  ProcessMemory { id, name, regions }
}

// A process is spared if stopping it might cut short a write, get it hung up, or confuse its
// parent. It's read if its memory holds still.
type Attempt = sent(at: MonotonicTime) | refused | traced | spared

// The processes that this pause has tried to stop, or found that it mustn't.
data Attempts {
  by_id: Map<Id, Attempt> = Map(),
  // The pids of those that run on, and mustn't be sent SIGCHLD. So their children are spared.
  sheltering: Set<Int> = Set(),
}

// Any signal interrupts a traced process's write, even one that it ignores. Nor could its echo be
// undone.
fn Attempts.note_traced(edit self, id: Id) {
  @by_id[id] = :traced
  is_writing = Lookout.new([id]).next()?.is_writing == true
  if is_writing or processes.heed(id) is :reads | :puts_off { @sheltering.add(id.pid) }
}

fn Attempts.spare(edit self, id: Id) {
  @by_id[id] = :spared
  if processes.heed(id) != :ignores { @sheltering.add(id.pid) }
}

fn Attempts.reconsider(edit self, ids: [Id]) {
  claim every id, attempt in @by_id { (old @by_id).get(id) == attempt }

  @by_id.retain((id, attempt) => attempt is not :spared or not ids.has(id))
  for id in ids {
    if not @by_id.has(id) { _ = @sheltering.swap_remove(id.pid) }
  }
}

// The owners of the memories that may be changing, except where all that have one are traced or
// another user's.
fn Attempts.worth_reading(self, members: [Member]) -> List<Id> {
  running = owners(members.filter(member => @is_excused(member.id)))
  readable = owners(members.filter(member => @by_id.get(member.id) is not some(:refused | :traced)))
  running.intersection(readable).keys()
}

// It leaves out any that somebody else has stopped.
fn Attempts.parents_of(self, ids: [Id], members: [Member]) -> List<Id> {
  children = Set.of(ids)
  parents = Set.of(members.filter(member => children.has(member.id)).map(member => member.parent))
  @by_id.keys().filter(id => parents.has(id.pid))
}

// Whether it goes unstopped.
fn Attempts.is_excused(self, id: Id) -> Bool {
  @by_id.get(id) is some(:refused | :traced | :spared)
}

spec fn Attempts.is_truthful(self) -> Bool {
  every id, attempt in @by_id {
    if attempt is :traced {
      processes.is_traced(id) returned true
    } else if attempt is not :spared {
      any Processes.stop(asked) returned answer {
        asked == id and (answer is :sent) == (attempt is :sent(_))
      }
    }
  }
}

data Survey { is_at_rest: Bool, to_stop: List<Id>, to_spare: List<Id>, traced: List<Id> }

// A process is only stopped once its parent is at rest, so that the parent doesn't notice. One that
// somebody else has stopped is left alone.
fn Attempts.survey(self, members: [Member]) -> Survey {
  claim if succeeds and result.is_at_rest {
    every member in members { @was_seen_still(member.id) }
  }

  claim if succeeds {
    every id in result.to_stop {
      was_seen_moving(id) and processes.is_traced(id) returned false
    }
  }

  claim if succeeds {
    every id in result.traced { processes.is_traced(id) returned true }
  }

  var moving = Set<Int>(), to_stop = List<Id>(), to_spare = List<Id>(), traced = List<Id>()
  parents = Set.of(members.map(member => member.parent))
  for member in members {
    is_new = not @by_id.has(member.id)
    if moving.has(member.parent) {
      moving.add(member.id.pid)
    } else if is_new and processes.is_traced(member.id) {
      moving.add(member.id.pid)
      traced.push(member.id)
    } else if is_new and parents.has(member.id.pid) and processes.heed(member.id) == :puts_off {
      // While the news of a child's stop lies unread, that of its end would be lost.
      moving.add(member.id.pid)
      to_spare.push(member.id)
    } else if not @is_at_rest(member.id) {
      moving.add(member.id.pid)
      if not is_new { continue }
      match @clearance(member, members) {
        :stop => to_stop.push(member.id)
        :spare => to_spare.push(member.id)
        :wait => {}
      }
    }
  }

  Survey { is_at_rest: moving.is_empty(), to_stop, to_spare, traced }
}

type Clearance = stop | spare | wait

// Whether a process can be stopped without harm to its parent or its group.
fn Attempts.clearance(self, member: Member, members: [Member]) -> Clearance {
  if @sheltering.has(member.parent) { return :spare }
  pid = member.holder else return :stop

  // One that isn't listed is ending.
  holder = members.first_where(other => other.id.pid == pid) else return :wait
  if @is_excused(holder.id) { return :spare }
  is_held = @is_at_rest(holder.id) and processes.activity(holder.id) != :ended
  if is_held { :stop } else { :wait }
}

fn Attempts.is_at_rest(self, id: Id) -> Bool {
  match (processes.activity(id), @by_id.get(id)) {
    (:stopped | :ended, _) => true
    (:blocked, some(:sent(at))) => Clock.monotonic() - at >= blocked_patience
    // One that's traced, spared or another user's isn't stopped.
    (_, some(:refused | :traced | :spared)) => true
    else => false
  }
}

// Whether it was found unable to run, or else is excused from stopping.
spec fn Attempts.was_seen_still(self, id: Id) -> Bool {
  processes.activity(id) returned :stopped
    or processes.activity(id) returned :ended
    or (processes.activity(id) returned :blocked and @by_id.get(id) is some(:sent(_)))
    or @by_id.get(id) is some(:refused | :traced | :spared)
}

spec fn was_seen_moving(id: Id) -> Bool {
  processes.activity(id) returned :running or processes.activity(id) returned :blocked
}
