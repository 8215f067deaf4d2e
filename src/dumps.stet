// Reads the memory of processes that a pause has brought to rest, and later parses it.
import ./attempts { Attempts }
import ./processes { Id, Member, Processes, are_same, owners }
import ./procfs
import ./sharing
import ./snapshot { Count, ProcessMemory, Region, Snapshot }

// `resident` is its total at the pause's moment, which is the member's own if it was at rest.
pub data Dump { member: Member, resident: Size, smaps: List<u8> }

// `still` has the smaps of those that go unstopped, where they could be had.
pub fn read_memory(members: [Member], attempts: Attempts, still: Map<Id, List<u8>>) -> List<Dump>? {
  // It only counts if, once the last was read, the same processes were still at rest.
  claim if succeeds and result is not none {
    after Processes.smaps(_) returned _ {
      (any Attempts.survey(_, surveyed) returned survey {
        identical(surveyed, members) and survey.is_at_rest
      }) and any processes.members() returned now { are_same(now, members) }
    }
  }

  // Each process is there once, with the regions that were just read from it.
  claim if succeeds and result is some(dumps) {
    every id: Id {
      dumps.count(dump => dump.member.id == id) <= members.count(member => member.id == id)
    }
  }

  claim if succeeds and result is some(dumps) {
    every member in members {
      member.mirrors_parent
        or member.twin_of is not none
        or any dump in dumps { dump.member == member }
    }
  }

  claim if succeeds and result is some(dumps) {
    every dump in dumps {
      dump.member.twin_of is none
        and (was_read(dump) or any member in members {
          member.owner() == dump.member.id and attempts.by_id.get(member.id) is some(:excused(_))
        })
    }
  }

  // A memory may be changing if any process that has it goes unstopped.
  running = owners(members.filter(member => attempts.is_excused(member.id)))
  unstopped = processes.held_by_each(running.keys())
  prove every id in running {
    any member in members { member.owner() == id and attempts.is_excused(member.id) }
  }

  var dumps = List<Dump>()
  for at, member in members {
    invariant every id: Id {
      dumps.count(dump => dump.member.id == id) <= members[..at].count(other => other.id == id)
    }

    if member.twin_of is not none or borrows_memory(member, members, attempts) { continue }
    is_running = running.has(member.id)
    dumps.push(
      if is_running {
        Dump { member, resident: unstopped[member.id], smaps: still.get(member.id) else [] }
      } else {
        Dump { member, resident: member.resident, smaps: processes.smaps(member.id) }
      }
    )
  }

  // Someone else may have resumed or killed a process meanwhile.
  is_one_moment = attempts.survey(members).is_at_rest and are_same(processes.members(), members)
  if is_one_moment and not dumps.is_empty() { dumps } else { none }
}

// The smaps of each of these running processes, if its memory held still while all were read.
pub fn read_if_still(ids: [Id]) -> Map<Id, List<u8>> {
  before = ids.map(id => processes.usage(id))
  found = ids.map(id => processes.smaps(id))
  var still = Map<Id, List<u8>>()
  for at, id in ids {
    if processes.usage(id) == before[at] { still[id] = found[at] }
  }

  still
}

spec fn was_read(dump: Dump) -> Bool {
  any processes.smaps(id) returned smaps { id == dump.member.id and smaps == dump.smaps }
}

// A child of vfork uses its parent's memory, and its parent is blocked meanwhile. A parent that
// isn't at rest can't confirm that, so it's taken on trust, as in a sample.
fn borrows_memory(child: Member, members: [Member], attempts: Attempts) -> Bool {
  if not child.mirrors_parent { return false }
  parent = members.first_where(member => member.id.pid == child.parent) else return false
  if attempts.is_excused(parent.id) { return true }
  processes.are_alike(child.resident, parent.resident) and processes.activity(parent.id) == :blocked
}

pub spec fn is_fully_counted(taken: Snapshot, count: Count) -> Bool {
  if count == :once and taken.processes.size > 1 {
    sharing.covers_each(taken.processes)
  } else {
    every process in taken.processes {
      every region in process.regions { region.elsewhere == 0 }
    }
  }
}

pub fn parse_all(dumps: [Dump], count: Count) -> Snapshot {
  claim is_fully_counted(result, count)
  claim result.processes.size == dumps.size
    and every at in 0..dumps.size { result.processes[at].is_reading_of(dumps[at].parse()) }

  parsed = dumps.map(dump => dump.parse())
  if count == :once and dumps.size > 1 {
    counted = sharing.count_once(parsed)
    return Snapshot {
      quick_total: Size(counted.sum(process => process.counted())),
      processes: counted,
    }
  }

  Snapshot {
    processes: parsed,
    quick_total: processes.total_resident(dumps.map(dump => Member {
      ..dump.member,
      resident: dump.resident,
    })),
  }
}

// A process that hides its regions, as one under sudo does, still counts with its total.
pub fn Dump.parse(self) -> ProcessMemory {
  claim every region in result.regions { region.elsewhere == 0 }

  Member { id, name, .. } = @member
  regions = match procfs.parse_smaps(@smaps) {
    some(found) if not found.is_empty() => found
    else => [Region { kind: :unreadable, resident: @resident, proportional: @resident }]
  }

  ProcessMemory { id, name, regions }
}
