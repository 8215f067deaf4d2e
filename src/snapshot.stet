// What the command's memory consisted of at one moment.
import ./processes { Id }

pub table Kind | title: Str {
  anonymous    | "anonymous"
  heap         | "heap"
  stack        | "stack"
  file         | "mapped files"
  shared       | "shared memory"
  kernel       | "kernel's own pages"
  unreadable   | "not readable"
}

// How a moment's total treats a page that several processes share. It's counted once, or in each
// one's resident total.
pub type Count = once | resident

pub data FileId { device: Text = "00:00", inode: u64 = 0 }

// One mapping. Sizes are in bytes.
pub data Region {
  kind: Kind,
  // A path, a tag such as [heap], or nothing.
  name: Text = "",
  start: u64 = 0,
  end: u64 = 0,
  // What it maps, and from where. Memory that has no file has the default.
  file: FileId = FileId {},
  offset: u64 = 0,
  resident: Size = 0,
  // The same, with each page divided among the processes that share it (PSS).
  proportional: Size = 0,
  // How much of `resident` is mapped elsewhere too, by any program.
  shared: Size = 0,
  // How much of `resident` is neither a file's nor shared memory.
  anonymous: Size = 0,
  // How much of `resident` is marked as used, and how much is in anonymous huge pages.
  referenced: Size = 0,
  huge: Size = 0,
  // How much of `resident` the moment's total leaves to other regions, or to other programs.
  elsewhere: Size = 0,
} where elsewhere <= resident

pub fn Region.counted(self) -> Int { @resident - @elsewhere }

pub data ProcessMemory { id: Id, name: Text, regions: List<Region> }

pub data Snapshot {
  processes: List<ProcessMemory>,
  // The total as a sample would have it. Where that's from the kernel's cheap counters alone, it
  // may be slightly off.
  quick_total: Size,
}

pub fn ProcessMemory.resident(self) -> Int { @regions.sum(region => region.resident) }

pub fn ProcessMemory.counted(self) -> Int { @regions.sum(region => region.counted()) }

// Whether it's that reading, however much of each region counts.
pub spec fn ProcessMemory.is_reading_of(self, raw: ProcessMemory) -> Bool {
  @id == raw.id
    and @name == raw.name
    and @regions.size == raw.regions.size
    and every at in 0..@regions.size {
      @regions[at] == Region { ..raw.regions[at], elsewhere: @regions[at].elsewhere }
    }
}

pub fn Snapshot.total(self) -> Int {
  claim result == bytes_in(self)

  @processes.sum(process => process.counted())
}

// What the claims mean by a moment's total: what counts of each region of each of its processes.
pub spec fn bytes_in(moment: Snapshot) -> Int {
  moment.processes.sum(process => {
    process.regions.sum(region => region.resident - region.elsewhere)
  })
}

pub fn Snapshot.resident(self) -> Int { @processes.sum(process => process.resident()) }

pub fn Snapshot.proportional(self) -> Int {
  @processes.sum(process => process.regions.sum(region => region.proportional))
}
