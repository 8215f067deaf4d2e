// Decides which processes a pause stops, and when.
import ./lookout { Lookout }
import ./processes { Id, Member, Processes, owners }

// A blocked process can't stop until its wait ends, but it can't run either. It's given this long,
// which lets a parent that waits in vfork stop properly.
const blocked_patience = 50ms

// A process is spared if stopping it might cut short a write, get it hung up, or confuse its
// parent. It's read if its memory holds still.
pub type Attempt = sent(at: MonotonicTime) | refused | traced | spared

// The processes that this pause has tried to stop, or found that it mustn't.
pub data Attempts {
  by_id: Map<Id, Attempt> = Map(),
  // The pids of those that run on, and mustn't be sent SIGCHLD. So their children are spared.
  sheltering: Set<Int> = Set(),
}

// Any signal interrupts a traced process's write, even one that it ignores. Nor could its echo be
// undone.
pub fn Attempts.note_traced(edit self, id: Id) {
  @by_id[id] = :traced
  is_writing = Lookout.new([id]).next()?.is_writing == true
  if is_writing or processes.heed(id) is :reads | :puts_off { @sheltering.add(id.pid) }
}

pub fn Attempts.spare(edit self, id: Id) {
  @by_id[id] = :spared
  if processes.heed(id) != :ignores { @sheltering.add(id.pid) }
}

pub fn Attempts.reconsider(edit self, ids: [Id]) {
  claim every id, attempt in @by_id { (old @by_id).get(id) == attempt }

  @by_id.retain((id, attempt) => attempt is not :spared or not ids.has(id))
  for id in ids {
    if not @by_id.has(id) { _ = @sheltering.swap_remove(id.pid) }
  }
}

// The owners of the memories that may be changing, except where all that have one are traced or
// another user's.
pub fn Attempts.worth_reading(self, members: [Member]) -> List<Id> {
  running = owners(members.filter(member => @is_excused(member.id)))
  readable = owners(members.filter(member => @by_id.get(member.id) is not some(:refused | :traced)))
  running.intersection(readable).keys()
}

// It leaves out any that somebody else has stopped.
pub fn Attempts.parents_of(self, ids: [Id], members: [Member]) -> List<Id> {
  children = Set.of(ids)
  parents = Set.of(members.filter(member => children.has(member.id)).map(member => member.parent))
  @by_id.keys().filter(id => parents.has(id.pid))
}

// Whether it goes unstopped.
pub fn Attempts.is_excused(self, id: Id) -> Bool {
  @by_id.get(id) is some(:refused | :traced | :spared)
}

pub spec fn Attempts.is_truthful(self) -> Bool {
  every id, attempt in @by_id {
    if attempt is :traced {
      processes.is_traced(id) returned true
    } else if attempt is not :spared {
      any Processes.stop(asked) returned answer {
        asked == id and (answer is :sent) == (attempt is :sent(_))
      }
    }
  }
}

pub data Survey { is_at_rest: Bool, to_stop: List<Id>, to_spare: List<Id>, traced: List<Id> }

// A process is only stopped once its parent is at rest, so that the parent doesn't notice. One that
// somebody else has stopped is left alone.
pub fn Attempts.survey(self, members: [Member]) -> Survey {
  claim if succeeds and result.is_at_rest {
    every member in members { @was_seen_still(member.id) }
  }

  claim if succeeds {
    every id in result.to_stop {
      was_seen_moving(id) and processes.is_traced(id) returned false
    }
  }

  claim if succeeds {
    every id in result.traced { processes.is_traced(id) returned true }
  }

  var moving = Set<Int>(), to_stop = List<Id>(), to_spare = List<Id>(), traced = List<Id>()
  parents = Set.of(members.map(member => member.parent))
  for member in members {
    is_new = not @by_id.has(member.id)
    if moving.has(member.parent) {
      moving.add(member.id.pid)
    } else if is_new and processes.is_traced(member.id) {
      moving.add(member.id.pid)
      traced.push(member.id)
    } else if is_new and parents.has(member.id.pid) and processes.heed(member.id) == :puts_off {
      // While the news of a child's stop lies unread, that of its end would be lost.
      moving.add(member.id.pid)
      to_spare.push(member.id)
    } else if not @is_at_rest(member.id) {
      moving.add(member.id.pid)
      if not is_new { continue }
      match @clearance(member, members) {
        :stop => to_stop.push(member.id)
        :spare => to_spare.push(member.id)
        :wait => {}
      }
    }
  }

  Survey { is_at_rest: moving.is_empty(), to_stop, to_spare, traced }
}

type Clearance = stop | spare | wait

// Whether a process can be stopped without harm to its parent or its group.
fn Attempts.clearance(self, member: Member, members: [Member]) -> Clearance {
  if @sheltering.has(member.parent) { return :spare }
  pid = member.holder else return :stop

  // One that isn't listed is ending.
  holder = members.first_where(other => other.id.pid == pid) else return :wait
  if @is_excused(holder.id) { return :spare }
  is_held = @is_at_rest(holder.id) and processes.activity(holder.id) != :ended
  if is_held { :stop } else { :wait }
}

fn Attempts.is_at_rest(self, id: Id) -> Bool {
  match (processes.activity(id), @by_id.get(id)) {
    (:stopped | :ended, _) => true
    (:blocked, some(:sent(at))) => Clock.monotonic() - at >= blocked_patience
    // One that's traced, spared or another user's isn't stopped.
    (_, some(:refused | :traced | :spared)) => true
    else => false
  }
}

// Whether it was found unable to run, or else is excused from stopping.
spec fn Attempts.was_seen_still(self, id: Id) -> Bool {
  processes.activity(id) returned :stopped
    or processes.activity(id) returned :ended
    or (processes.activity(id) returned :blocked and @by_id.get(id) is some(:sent(_)))
    or @by_id.get(id) is some(:refused | :traced | :spared)
}

pub spec fn was_seen_moving(id: Id) -> Bool {
  processes.activity(id) returned :running or processes.activity(id) returned :blocked
}
