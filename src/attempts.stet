// Decides which processes a pause stops, and when. `Excuse` lists why one may go unstopped, and
// `Attempts.verdict` chooses.
import ./lookout { Lookout }
import ./processes { Id, Member, Processes, owners }

// A blocked process can't stop until its wait ends, but it can't run either. It's given this long,
// which lets a parent that waits in vfork stop properly.
const blocked_patience = 50ms

// Why a process runs on during a pause. One that's spared keeps its regions if its memory holds
// still, and is otherwise considered again. The others count with their totals alone.
pub table Excuse | is_spared: Bool {
  // The signal couldn't be sent, since it has ended or is another user's.
  refused        | false
  // Its tracer would see the signal.
  traced         | false
  // A stop would cut its write short. That's looked for last, just before the signal is sent.
  writing        | true
  // It's a parent that puts off reading its SIGCHLD. While the news of a child's stop lay unread,
  // that of the child's end would be lost.
  puts_off_news  | true
  // Its parent runs on, and mustn't be sent SIGCHLD.
  sheltered      | true
  // Its holder runs on, and would get it hung up by ending. See src/groups.
  holder_runs_on | true
}

pub type Attempt = sent(at: MonotonicTime) | excused(Excuse)

// The processes that this pause has tried to stop, or found that it mustn't.
pub data Attempts {
  by_id: Map<Id, Attempt> = Map(),
  // The pids of those whose children are sheltered.
  sheltering: Set<Int> = Set(),
}

// What's to be done next about each of the processes.
pub data Survey { is_at_rest: Bool, to_stop: List<Id>, to_excuse: List<(Id, Excuse)> }

type Verdict = at_rest | wait | stop | excuse(Excuse)

// A process is only considered once its parent is at rest, so that the parent doesn't notice.
pub fn Attempts.survey(self, members: [Member]) -> Survey {
  claim if succeeds and result.is_at_rest {
    every member in members { @was_seen_still(member.id) }
  }

  claim if succeeds {
    every id in result.to_stop {
      was_seen_moving(id) and processes.is_traced(id) returned false
    }
  }

  claim if succeeds {
    every (id, why) in result.to_excuse {
      why != :refused and (why != :traced or processes.is_traced(id) returned true)
    }
  }

  var moving = Set<Int>(), to_stop = List<Id>(), to_excuse = List<(Id, Excuse)>()
  parents = Set.of(members.map(member => member.parent))
  for member in members {
    verdict = if moving.has(member.parent) {
      Verdict.wait
    } else {
      @verdict(member, members, is_parent: parents.has(member.id.pid))
    }

    match verdict {
      :at_rest => continue
      :wait => {}
      :stop => to_stop.push(member.id)
      :excuse(why) => to_excuse.push((member.id, why))
    }

    moving.add(member.id.pid)
  }

  Survey { is_at_rest: moving.is_empty(), to_stop, to_excuse }
}

fn Attempts.verdict(self, member: Member, members: [Member], is_parent: Bool) -> Verdict {
  id = member.id
  if @by_id.has(id) {
    return if @is_at_rest(id) { :at_rest } else { :wait }
  }

  if processes.is_traced(id) { return :excuse(:traced) }
  if is_parent and processes.heed(id) == :puts_off { return :excuse(:puts_off_news) }

  // One that somebody else has stopped is left alone.
  if @is_at_rest(id) { return :at_rest }
  if @sheltering.has(member.parent) { return :excuse(:sheltered) }
  holder_pid = member.holder else return :stop

  // A holder that isn't listed is ending.
  holder = members.first_where(other => other.id.pid == holder_pid) else return :wait
  if @is_excused(holder.id) { return :excuse(:holder_runs_on) }
  is_held = @is_at_rest(holder.id) and processes.activity(holder.id) != :ended
  if is_held { :stop } else { :wait }
}

// Whether the pause has no need to wait for it.
fn Attempts.is_at_rest(self, id: Id) -> Bool {
  match (processes.activity(id), @by_id.get(id)) {
    (:stopped | :ended, _) => true
    (:blocked, some(:sent(at))) => Clock.monotonic() - at >= blocked_patience
    else => @is_excused(id)
  }
}

pub fn Attempts.is_excused(self, id: Id) -> Bool { @excuse_of(id) is not none }

fn Attempts.excuse_of(self, id: Id) -> Excuse? {
  if @by_id.get(id) is some(:excused(why)) { why } else { none }
}

pub fn Attempts.note_sent(edit self, id: Id) { @by_id[id] = :sent(Clock.monotonic()) }

pub fn Attempts.excuse(edit self, id: Id, why: Excuse) {
  @by_id[id] = :excused(why)
  if shelters_children(id, why) { @sheltering.add(id.pid) }
}

// Whether a process that runs on would be harmed by the SIGCHLD from a child's stop.
fn shelters_children(id: Id, why: Excuse) -> Bool {
  match why {
    :refused => false
    // Any signal interrupts a traced process's write, even one that it ignores. Nor could its echo
    // be undone.
    :traced =>
      Lookout.new([id]).next()?.is_writing == true or processes.heed(id) is :reads | :puts_off
    :writing | :puts_off_news | :sheltered | :holder_runs_on => processes.heed(id) != :ignores
  }
}

// Forgets those of these processes that were spared, so that the next survey decides afresh.
pub fn Attempts.reconsider(edit self, ids: [Id]) {
  claim every id, attempt in @by_id { (old @by_id).get(id) == attempt }

  @by_id.retain((id, attempt) => not (attempt is :excused(why) and why.is_spared and ids.has(id)))
  for id in ids {
    if not @by_id.has(id) { _ = @sheltering.swap_remove(id.pid) }
  }
}

// The owners of the memories that may be changing, except where all that have one are traced or
// another user's.
pub fn Attempts.worth_reading(self, members: [Member]) -> List<Id> {
  running = owners(members.filter(member => @is_excused(member.id)))
  readable = owners(members.filter(member => @excuse_of(member.id)?.is_spared else true))
  running.intersection(readable).keys()
}

// It leaves out any that somebody else has stopped.
pub fn Attempts.parents_of(self, ids: [Id], members: [Member]) -> List<Id> {
  children = Set.of(ids)
  parents = Set.of(members.filter(member => children.has(member.id)).map(member => member.parent))
  @by_id.keys().filter(id => parents.has(id.pid))
}

pub spec fn Attempts.is_truthful(self) -> Bool {
  every id, attempt in @by_id { is_borne_out(id, attempt) }
}

// The same, of only what has been noted since `earlier`.
pub spec fn Attempts.is_truthful_since(self, earlier: Attempts) -> Bool {
  every id, attempt in @by_id {
    earlier.by_id.get(id) == attempt or is_borne_out(id, attempt)
  }
}

// Whether what it says of a tracer or a signal is what Linux answered.
spec fn is_borne_out(id: Id, attempt: Attempt) -> Bool {
  if attempt is :excused(:traced) {
    processes.is_traced(id) returned true
  } else if attempt is :sent(_) | :excused(:refused) {
    any Processes.stop(asked) returned answer {
      asked == id and (answer is :sent) == (attempt is :sent(_))
    }
  }
}

// Whether it was found unable to run, or else is excused from stopping.
spec fn Attempts.was_seen_still(self, id: Id) -> Bool {
  processes.activity(id) returned :stopped
    or processes.activity(id) returned :ended
    or (processes.activity(id) returned :blocked and @by_id.get(id) is some(:sent(_)))
    or @by_id.get(id) is some(:excused(_))
}

pub spec fn was_seen_moving(id: Id) -> Bool {
  processes.activity(id) returned :running or processes.activity(id) returned :blocked
}
