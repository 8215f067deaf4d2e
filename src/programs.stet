// Keeps each program's own peak. A program is a process's name.
import ./processes { Member }

// The highest high-water mark that was sampled under a name, and the first process to show it.
pub data Peak { name: Text, pid: Int, mark: Size }

pub type Programs { pub readonly peaks: Map<Text, Peak> = Map() }
  claim every name, peak in @peaks { peak.name == name }

pub fn Programs.new() -> Programs { Programs {} }

pub spec fn Programs.figure(self, name: Text) -> Int { @peaks.get(name)?.mark else 0 }

pub spec fn Programs.are_within(self, mark: Int) -> Bool {
  every _, peak in @peaks { peak.mark <= mark }
}

// Whether no process of a sample is above its program's figure.
pub spec fn Programs.covers(self, members: [Member]) -> Bool {
  every member in members { member.mirrors_parent or member.mark <= @figure(member.name) }
}

pub spec fn Peak.is_among(self, members: [Member]) -> Bool {
  any member in members {
    member.name == @name and member.id.pid == @pid and member.mark == @mark
  }
}

// `members` are one sample.
pub fn Programs.add(edit self, members: [Member]) {
  claim @covers(members)
  claim every name: Text { @figure(name) >= (old self).figure(name) }

  // A figure is one process's mark, and only a higher one takes its place.
  claim every name, peak in @peaks {
    (old @peaks).get(name) == peak
      or (peak.is_among(members) and peak.mark > (old self).figure(name))
  }

  for member in members {
    // A child of vfork shows its parent's mark, and may have the name of one of its threads.
    if member.mirrors_parent { continue }
    Member { id, name, mark, .. } = member
    if mark > (@peaks.get(name)?.mark else 0) { @peaks[name] = Peak { name, pid: id.pid, mark } }
  }
}

// The largest comes first, and ties go by name.
pub fn Programs.ranked(self) -> List<Peak> {
  claim is_permutation(result, @peaks.values())
  claim every at in 1..result.size { result[at - 1].mark >= result[at].mark }

  @peaks.values().sorted_by(peak => (-peak.mark, peak.name[..]))
}
