// Finds the processes that have the very same memory as another, as a leak checker's helper does.
//
// Stet has no call for kcmp, which would say so. So each new child that hasn't called exec is
// compared with its parent, once. A child of fork begins with none of its files mapped and none of
// its pages marked as used, and has to catch up by page faults of its own.
import ./best_effort
import ./processes { Id, Member }
import ./procfs { Stat }
import ./snapshot { FileId, Region }

// A parent may map and unmap a file between two readings, so a difference has to show this often.
const tries = 3

// Apart from huge pages, a page fault is taken to give no more anonymous memory than this.
const most_per_fault = 64 << 10

// A memory is named after the first process to have it. Its stack moves if that one calls exec.
data Memory { founder: Id, stack: u64 }

// For each process that has been compared, the memory that it was started in, if that's another's.
pub type Twins { known: Map<Id, Memory?> = Map() }

pub fn Twins.new() -> Twins { Twins {} }

// Sets each member's `twin_of`. They have just been listed, parents first.
pub fn Twins.mark(edit self, edit members: [Member]) {
  earlier = replace(edit @known, Map())
  var owners = Map<Memory, Id>(), owner_by_pid = Map<Int, Id>()
  listed = Set.of(members.map(member => member.id))
  for edit member in members {
    if earlier.get(member.id) is some(verdict) {
      @known[member.id] = verdict
    } else {
      @compare(member, owner_by_pid.get(member.parent))
    }

    // It counts under its founder, or once that has left it, under the first that's listed.
    if @known.get(member.id) is some(some(memory)) and is_in(member.id, memory) {
      first = if listed.has(memory.founder) and is_in(memory.founder, memory) {
        memory.founder
      } else {
        member.id
      }

      owner = owners.get_or_insert(memory, first)
      if owner != member.id { member.twin_of = owner }
    }

    owner_by_pid[member.id.pid] = member.twin_of else member.id
  }
}

fn is_in(id: Id, memory: Memory) -> Bool {
  stat = best_effort.stat(id.pid) else return false
  stat.stack == memory.stack and (id == memory.founder or not stat.has_own_program)
}

fn Twins.compare(edit self, child: Member, parent: Id?) {
  stat = best_effort.stat(child.id.pid) else return

  // It's left out of samples anyway, and if it's a child of vfork, it's about to call exec.
  if child.mirrors_parent and stat.activity != :stopped { return }
  @known[child.id] = none
  if parent is some(id) and is_twin(child.id.pid, stat, id.pid) {
    @known[child.id] = match @known.get(id) {
      some(some(memory)) if is_in(id, memory) => memory
      else => Memory { founder: id, stack: stat.stack }
    }
  }
}

fn is_twin(pid: Int, stat: Stat, parent_pid: Int) -> Bool {
  if stat.has_own_program { return false }
  parent = best_effort.stat(parent_pid) else return false
  if parent.stack != stat.stack { return false }
  if not List.filled(tries, pid).any(child => have_like_totals(child, parent_pid)) { return false }
  [some(before), some(own), some(after)] = [parent_pid, pid, parent_pid].map(
    each => procfs.parse_smaps(best_effort.smaps(each))
  ) else return false
  faults = best_effort.stat(pid)?.page_faults else return false

  if not are_used_alike(before, own, after) { return false }

  // A parent that's a child of fork itself may have done just what its child has. But a child of
  // fork pays for its own pages, and can't add to its parent's.
  has_grown_idly = anonymous_in(after) > anonymous_in(before)
    and best_effort.stat(parent_pid)?.page_faults == parent.page_faults
  parent.has_own_program or faults < least_faults(own) or has_grown_idly
}

fn anonymous_in(regions: [Region]) -> Int { regions.sum(region => region.anonymous) }

// This is cheap, and rules out nearly every child of fork.
fn have_like_totals(pid: Int, parent_pid: Int) -> Bool {
  [some(before), some(own), some(after)] =
    [parent_pid, pid, parent_pid].map(each => best_effort.totals(each)) else return false
  (some(first), some(mapped), some(last)) =
    (before.mapped(), own.mapped(), after.mapped()) else return false
  min(first, last) <= mapped <= max(first, last) and own.has_mark_between(before, after)
}

// Compares the child's regions with those that were the same in its parent just before and after.
fn are_used_alike(before: [Region], own: [Region], after: [Region]) -> Bool {
  uses_after = Set.of(after.map(region => (region.start, region.resident, region.referenced)))
  steady =
    before.filter(region => uses_after.has((region.start, region.resident, region.referenced)))
  own_uses = Map.of(own, region => ((region.start, region.resident), region.referenced))
  matches = steady.filter_map(
    region => (try own_uses.get((region.start, region.resident))) == region.referenced
  )
  not matches.is_empty() and not matches.has(false)
}

// The fewest page faults that a child of fork could have had, if it has these regions.
fn least_faults(regions: [Region]) -> Int {
  files = regions.count(region => region.file != FileId {} and region.anonymous == 0)
  files
    + regions.sum(region => max(region.anonymous - region.shared - region.huge, 0)) / most_per_fault
}
