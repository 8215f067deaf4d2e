// Finds which processes are waiting in a write, which a stop would cut short.
//
// Such a write runs for a moment each time that its reader makes room, and Linux doesn't say what a
// running thread is doing. So each is watched until it waits, or is clearly at work of its own.
import tasks
import ./processes { Effort, Id }

const poll_interval = 50us

// A write that runs for longer than this isn't being kept waiting.
const longest_burst = 500us

// On a busy machine, a thread may not even get a processor in this time. Nor may this program, so
// it also takes a few looks before it gives up.
const patience = 25ms
const least_looks = 4

// A running thread, with its effort from when it was first seen, or last known to have waited.
data Runner { thread: Int, since: Effort }

data Watched { id: Id, runners: List<Runner>, looks: Int = 1 }

pub data Finding { id: Id, is_writing: Bool }

pub type Lookout { unseen: List<Id>, watched: List<Watched> = [], deadline: MonotonicTime }

pub spec fn Lookout.has(self, id: Id) -> Bool {
  @unseen.has(id) or any process in @watched { process.id == id }
}

pub fn Lookout.new(ids: [Id]) -> Lookout {
  claim every id: Id {
    if result.has(id) { ids.has(id) }
  }

  Lookout { unseen: ids.reversed(), deadline: Clock.monotonic() + patience }
}

// Gives each process once, as soon as there's an answer, so that a climb doesn't wait for the rest.
pub fn Lookout.next(edit self) -> Finding? {
  // It only gives the processes that it was asked about.
  claim if succeeds and result is some(found) { (old self).has(found.id) }
  claim if succeeds {
    every id: Id {
      if @has(id) { (old self).has(id) }
    }
  }

  while @unseen.pop() is some(id) {
    invariant every other: Id {
      if @has(other) { (old self).has(other) }
    }

    :running(threads) = processes.writes(id) else return Finding { id, is_writing: true }
    runners =
      threads.filter_map(thread => Runner { thread, since: try processes.effort(id, thread) })
    if runners.is_empty() { return Finding { id, is_writing: false } }
    @watched.push(Watched { id, runners })
  }

  while not @watched.is_empty() {
    var next = @watched.remove(0)
    is_writing = next.look_again()
    is_late = next.looks >= least_looks and Clock.monotonic() > @deadline
    if is_writing or next.runners.is_empty() or is_late {
      return Finding { id: next.id, is_writing }
    }

    @watched.push(next)
    _ = tasks.sleep(poll_interval / @watched.size)
  }

  none
}

// Returns whether a thread is waiting in a write, and drops those that are doing something else.
fn Watched.look_again(edit self) -> Bool {
  claim @id == old @id

  @looks += 1
  for Runner { thread, since } in replace(edit @runners, []) {
    now = processes.effort(@id, thread) else continue
    if now.call == :write { return true }
    if now.call != :running { continue }
    if now.waits != since.waits {
      @runners.push(Runner { thread, since: now })
    } else if not is_own_work(since, now) {
      @runners.push(Runner { thread, since })
    }
  }

  false
}

// Its time only moves on at the kernel's ticks, so a climb is recognized by the memory that it
// takes.
fn is_own_work(since: Effort, now: Effort) -> Bool {
  now.time - since.time > longest_burst
    or (now.page_faults > since.page_faults and now.anonymous > since.anonymous)
}
