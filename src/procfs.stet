// Parses the files that Linux keeps for each process in /proc. See proc(5).
import unix
import ./snapshot { FileId, Kind, Region }

// What a thread is doing, from least to most active. A blocked one is in a wait that signals don't
// interrupt, as for a disk.
pub type Activity = ended | stopped | blocked | running

pub data Stat {
  name: Text,
  activity: Activity,
  // True if it has a processor or wants one. `running` also covers a thread that's merely asleep.
  is_runnable: Bool,
  parent: Int,
  group: Int,
  session: Int,
  start_time: Int,
  is_in_foreground: Bool,
  // False from fork or vfork until exec.
  has_own_program: Bool,
  // True if it has had less than a tick of CPU time, and is neither asleep nor stopped by a signal.
  is_starting: Bool,
  page_faults: Int,
  // Where its first stack began, or 0 if that's hidden.
  stack: u64,
}

// The kernel's PF_FORKNOEXEC.
const forked_without_exec = 0x40

table activity_of(state: u8) -> Activity {
  'Z' or 'X' => :ended
  'T' or 't' => :stopped
  'D'        => :blocked
  else       => :running
}

// Parses /proc/PID/stat.
pub fn parse_stat(stat: [u8]) -> Stat? {
  // A process chooses its own name, which may have spaces and parentheses in it.
  (_, after_pid) = stat.cut('(')
  (name, after_name) = (try after_pid).cut_last(')')
  fields = (try after_name).words().list()
  [
    state,
    parent,
    group,
    session,
    _,
    foreground_group,
    flags,
    minor_faults,
    _,
    major_faults,
    _,
    user_time,
    system_time,
    ..,
  ] = fields else return none
  letter = try state.first()
  Stat {
    name: name.utf8_lossy(),
    activity: activity_of(letter),
    is_runnable: letter == 'R',
    parent: try parent.to_int(),
    group: try group.to_int(),
    session: try session.to_int(),
    start_time: try (try fields.get(19)).to_int(),
    is_in_foreground: group == foreground_group,
    has_own_program: (try flags.to_int()) & forked_without_exec == 0,
    is_starting: letter is 'R' | 'D' | 't' and user_time == "0".bytes and system_time == "0".bytes,
    page_faults: try (try minor_faults.to_int()).checked_add(try major_faults.to_int()),
    stack: fields.get(25)?.to_u64() else 0,
  }
}

// A process's memory, in bytes.
pub data Totals {
  // The size of all its regions, whether or not they're resident.
  address_space: Size,
  resident: Size,
  // How much of that is neither a file's nor shared memory, if the kernel says.
  anonymous: Size? = none,
  // The kernel's high-water mark: the most that has been resident at once.
  mark: Size,
}

// What it has resident of files and shared memory.
pub fn Totals.mapped(self) -> Int? { @resident - try @anonymous }

// Whether these may be a reading of the same memory as the two that were made on each side of it.
// One memory's mark should only rise. But the kernel takes it from counters that lag, and only
// stores it when memory is freed, so a reading can be a little above a later one. A tenth is a
// loose allowance for that, and not a bound that Linux gives.
pub fn Totals.has_mark_between(self, earlier: Totals, later: Totals) -> Bool {
  slack = later.mark / 10
  earlier.mark - slack <= @mark <= later.mark + slack
}

// Parses /proc/PID/status. Returns none for a thread that has ended, which has no memory.
pub fn parse_status(status: [u8]) -> Totals? {
  // This is called for every sample, so the lines above those on memory are skipped just once.
  lines = status[(status.find_bytes("\nVmSize:") else 0)..]
  Totals {
    address_space: try size_field(lines, "VmSize"),
    resident: try size_field(lines, "VmRSS"),
    anonymous: size_field(lines, "RssAnon"),
    mark: try size_field(lines, "VmHWM"),
  }
}

// Whether a thread's status file names a tracer, such as a debugger.
pub fn has_tracer(status: [u8]) -> Bool {
  field(status, "TracerPid") is some(pid) and pid != "0".bytes
}

// How often a thread has had to wait, by its status file.
pub fn waits(status: [u8]) -> Int? { (try field(status, "voluntary_ctxt_switches")).to_int() }

// Parses /proc/PID/task/TID/schedstat.
pub fn processor_time(schedstat: [u8]) -> Duration? {
  1us * ((try schedstat.cut(' ').0.to_int()) / 1000)
}

pub fn catches_sigchld(status: [u8]) -> Bool { has_sigchld(status, "SigCgt") }

// Whether a status file shows that SIGCHLD is kept to be read, as by a signalfd.
pub fn keeps_sigchld(status: [u8]) -> Bool {
  has_sigchld(status, "SigBlk") and not catches_sigchld(status)
}

pub fn is_sigchld_pending(status: [u8]) -> Bool { has_sigchld(status, "ShdPnd") }

fn has_sigchld(status: [u8], mask_name: Str) -> Bool {
  mask = parse_hex(field(status, mask_name) else return false) else return false
  (mask >> (unix.SignalKind.chld.number - 1)) & 1 == 1
}

// Finds the value on the line "NAME: value".
fn field(lines: [u8], name: Str) -> [u8]? {
  for line in lines.split('\n') {
    if line.cut(':') is (key, some(value)) and key == name.bytes { return value.trim() }
  }

  none
}

fn size_field(lines: [u8], name: Str) -> Size? { kibibytes(try field(lines, name)) }

// Converts "12 kB" to bytes.
fn kibibytes(value: [u8]) -> Size? {
  count = try (try value.trim().strip_suffix(" kB")).to_int()
  Size.of(try count.checked_mul(1024))
}

// All programs' memory in bytes, with each page counted once.
pub data MachineUsage {
  anonymous: Size,
  // Of files and shared memory.
  mapped: Size,
  // A page for each page fault that there has been, and a huge page for each that took one.
  faulted: Int,
  faulted_huge: Int = 0,
}

// Parses /proc/vmstat. Returns none if the kernel doesn't keep these counters.
pub fn parse_vmstat(vmstat: [u8], page: Size) -> MachineUsage? {
  // A huge page is all that one page of 8-byte entries can map.
  huge_page = page / 8 * page
  MachineUsage {
    anonymous: try Size.of(try (try counter(vmstat, "nr_anon_pages")).checked_mul(page)),
    mapped: try Size.of(try (try counter(vmstat, "nr_mapped")).checked_mul(page)),
    faulted: try (try counter(vmstat, "pgfault")).checked_mul(page),
    faulted_huge: try (counter(vmstat, "thp_fault_alloc") else 0).checked_mul(huge_page),
  }
}

// Finds the number on the line "NAME number", which isn't the first.
fn counter(vmstat: [u8], name: Str) -> Int? {
  (try vmstat.cut_bytes("\n{name} ").1).cut('\n').0.to_int()
}

// Parses /proc/PID/smaps, and leaves out the mappings that have nothing in memory.
pub fn parse_smaps(smaps: [u8]) -> List<Region>? {
  claim if result is some(found) {
    every region in found { region.elsewhere == 0 }
  }

  var regions = List<Region>()
  for line in smaps.split('\n') {
    if line.strip_prefix("Rss:") is some(value) {
      (try regions.last()).resident = try kibibytes(value)
    } else if line.strip_prefix("Pss:") is some(value) {
      (try regions.last()).proportional = try kibibytes(value)
    } else if (line.strip_prefix("Shared_Clean:") else line.strip_prefix("Shared_Dirty:"))
        is some(value) {
      edit region = try regions.last()
      region.shared = try Size.of(region.shared + try kibibytes(value))
    } else if line.strip_prefix("Anonymous:") is some(value) {
      (try regions.last()).anonymous = try kibibytes(value)
    } else if line.strip_prefix("Referenced:") is some(value) {
      (try regions.last()).referenced = try kibibytes(value)
    } else if line.strip_prefix("AnonHugePages:") is some(value) {
      (try regions.last()).huge = try kibibytes(value)
    } else if line.first() is some('0'..='9' | 'a'..='f') {
      regions.push(try parse_mapping(line))
    }
  }

  regions.retain(region => region.resident > 0)
  regions
}

pub fn page_size(smaps: [u8]) -> Size? { size_field(smaps, "KernelPageSize") }

// Parses "START-END PERMISSIONS OFFSET DEVICE INODE   NAME", where the name may have spaces in it.
fn parse_mapping(line: [u8]) -> Region? {
  (addresses, some(after_addresses)) = line.cut(' ') else return none
  (start, some(end)) = addresses.cut('-') else return none
  (_, some(after_permissions)) = after_addresses.cut(' ') else return none
  (offset, some(after_offset)) = after_permissions.cut(' ') else return none
  (device, some(after_device)) = after_offset.cut(' ') else return none
  (inode, rest) = after_device.cut(' ')
  name = (rest else []).trim_start().utf8_lossy()
  Region {
    kind: kind_of(name),
    name,
    start: try parse_hex(start),
    end: try parse_hex(end),
    file: FileId { device: device.utf8_lossy(), inode: try inode.to_u64() },
    offset: try parse_hex(offset),
  }
}

// The kernel's own addresses don't fit in an Int.
fn parse_hex(digits: [u8]) -> u64? {
  var number: u64 = 0
  for digit in digits {
    number = (try number.checked_mul(16)) | u64(try digit.to_digit(16))
  }

  number
}

// Shared memory is shown as a file with one of these names.
const shared_prefixes: [Str] = ["/dev/shm/", "/dev/zero", "/memfd:", "/SYSV", "[anon_shmem:"]

fn kind_of(name: Str) -> Kind {
  if name.is_empty() or name.starts_with("[anon:") { return :anonymous }
  if name == "[heap]" { return :heap }
  if name == "[stack]" { return :stack }
  if shared_prefixes.any(prefix => name.starts_with(prefix)) { return :shared }
  if name.starts_with("/") { :file } else { :kernel }
}

// Parses /proc/PID/fdinfo/FD, and returns the offset if it's open to read the file with this inode.
pub fn read_offset(fdinfo: [u8], inode: Int) -> Size? {
  access_mode = (try (try field(fdinfo, "flags")).parse_digits(8)) & 3
  is_write_only = access_mode == 1
  if is_write_only or (try field(fdinfo, "ino")).to_int() != inode { return none }
  Size.of(try (try field(fdinfo, "pos")).to_int())
}
