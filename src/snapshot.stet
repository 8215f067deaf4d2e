// What the command's memory consisted of at one moment.
import ./processes { Id }

pub table Kind | title: Str {
  anonymous    | "anonymous"
  heap         | "heap"
  stack        | "stack"
  file         | "mapped files"
  shared       | "shared memory"
  kernel       | "kernel's own pages"
  unreadable   | "not readable"
}

// One mapping. Sizes are in bytes.
pub data Region {
  kind: Kind,
  // A path, a tag such as [heap], or nothing.
  name: Text = "",
  start: u64 = 0,
  end: u64 = 0,
  resident: Size = 0,
  // The same, with each page divided among the processes that share it (PSS).
  proportional: Size = 0,
}

pub data ProcessMemory { id: Id, name: Text, regions: List<Region> }

pub data Snapshot {
  processes: List<ProcessMemory>,
  // What the kernel's cheap counters said at the same moment, which may be slightly off.
  quick_total: Size,
}

pub fn ProcessMemory.resident(self) -> Int { @regions.sum(region => region.resident) }

pub fn Snapshot.resident(self) -> Int {
  claim result == bytes_in(self)

  @processes.sum(process => process.resident())
}

// What the claims mean by a moment's total: each region of each of its processes, once.
pub spec fn bytes_in(moment: Snapshot) -> Int {
  moment.processes.sum(process => process.regions.sum(region => region.resident))
}

pub fn Snapshot.proportional(self) -> Int {
  @processes.sum(process => process.regions.sum(region => region.proportional))
}
