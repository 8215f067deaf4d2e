// Writes processes' files in /proc. A test that uses it provides a FakeDisk, as this file does.
import system { FakeDisk }
import ./fakes { mib }

with Fs, Disk, FileInfo, FileControl = FakeDisk.new()

// The pid that the tests give this program.
pub const own_pid = 50

// Each process has the file with this inode open.
pub const input_inode = 77

pub data FakeThread {
  state: Char = 'S',
  children: List<Int> = [],
  has_own_program: Bool = true,
  cpu_ticks: Int = 0,
  page_faults: Int = 1,
  stack: Int = 0,
  tracer: Int = 0,
  group: Int = 9,
  session: Int = 9,
  // The number of the system call that it's in, unless that's hidden.
  call: Int? = 0,
}

// Its first thread is the main one, and its pid is its start time and its offset in the input too.
pub fn add_process(pid: Int, parent: Int, resident: Int, all: [FakeThread]) {
  whole = FakeThread { ..all[0], page_faults: all.sum(thread => thread.page_faults) }
  Fs.write_file("/proc/{pid}/stat", stat_line(pid, pid, parent, whole))
  for at, thread in all {
    id = pid + 1000 * at
    folder = "/proc/{pid}/task/{id}"
    Fs.write_file("{folder}/stat", stat_line(pid, id, parent, thread))
    Fs.write_file("{folder}/children", thread.children.map(child => "{child} ").join(""))

    if thread.call is some(number) {
      call = if thread.state == 'R' { "running" } else { "{number} 0x7ffdcdd0ab08 0x7f229ad9b2ad" }
      Fs.write_file("{folder}/syscall", call)
    }

    // A thread that has ended shows no memory.
    size = resident / 1024
    totals = "TracerPid:\t{thread.tracer}\n"
      + "VmSize:\t{4 * size} kB\nVmHWM:\t{2 * size} kB\nVmRSS:\t{size} kB\nRssAnon:\t{size / 2} kB\n"
    Fs.write_file("{folder}/status", if thread.state == 'Z' { "Name:\tjob\n" } else { totals })
    Fs.write_file("{folder}/smaps", if thread.state == 'Z' { "" } else { "regions of {pid}" })

    // Nor has it any descriptors.
    if thread.state != 'Z' {
      Fs.write_file("{folder}/fdinfo/3", "pos:\t{pid}\nflags:\t0100000\nino:\t{input_inode}\n")
    }
  }
}

// For a process whose memory doesn't matter.
pub fn add_small_process(pid: Int, parent: Int, thread: FakeThread = FakeThread {}) {
  add_process(pid, parent, mib, [thread])
}

fn stat_line(pid: Int, id: Int, parent: Int, thread: FakeThread) -> Text {
  FakeThread { state, group, session, page_faults, cpu_ticks, stack, .. } = thread
  flags = if thread.has_own_program { 0x400000 } else { 0x400040 }
  "{id} (job) {state} {parent} {group} {session} 0 -1 {flags} {page_faults} 0 0 0 0 {cpu_ticks} 0 0"
    + " 20 0 1 0 {pid} 0 0 0 0 0 {stack} 0\n"
}
