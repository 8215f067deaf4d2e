// Keeps each program's own peak. A program is a process's name.
import ./processes { Member }

// The highest high-water mark that was sampled under a name, and the first process to show it.
pub data Peak { name: Text, pid: Int, mark: Size }

pub type Programs { pub readonly peaks: Map<Text, Peak> = Map() }

pub fn Programs.new() -> Programs { Programs {} }

// `members` are one sample.
pub fn Programs.add(edit self, members: [Member]) {
  for member in members {
    // A child of vfork shows its parent's mark, and may have the name of one of its threads.
    if member.mirrors_parent { continue }
    Member { id, name, mark, .. } = member
    if mark > (@peaks.get(name)?.mark else 0) { @peaks[name] = Peak { name, pid: id.pid, mark } }
  }
}

// The largest comes first, and ties go by name.
pub fn Programs.ranked(self) -> List<Peak> {
  @peaks.values().sorted_by(peak => (-peak.mark, peak.name[..]))
}
