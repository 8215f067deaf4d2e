// Parses the files that Linux keeps for each process in /proc. See proc(5).

// What a thread is doing. A blocked one is in a wait that signals don't interrupt, as for a disk.
pub type Activity = ended | stopped | blocked | running

pub data Stat {
  name: Text,
  activity: Activity,
  parent: Int,
  start_time: Int,
  is_in_foreground: Bool,
}

table activity_of(state: u8) -> Activity {
  'Z' or 'X' => :ended
  'T' or 't' => :stopped
  'D'        => :blocked
  else       => :running
}

// Parses /proc/PID/stat.
pub fn parse_stat(stat: [u8]) -> Stat? {
  // A process chooses its own name, which may have spaces and parentheses in it.
  (_, after_pid) = stat.cut('(')
  (name, after_name) = (try after_pid).cut_last(')')
  fields = (try after_name).words().list()
  [state, parent, group, _, _, foreground_group, ..] = fields else return none
  Stat {
    name: name.utf8_lossy(),
    activity: activity_of(try state.first()),
    parent: try parent.to_int(),
    start_time: try (try fields.get(19)).to_int(),
    is_in_foreground: group == foreground_group,
  }
}

// In bytes. `mark` is the kernel's high-water mark: the most that has been resident at once.
pub data Totals { mapped: Size, resident: Size, mark: Size }

// Parses /proc/PID/status. Returns none for a thread that has ended, which has no memory.
pub fn parse_status(status: [u8]) -> Totals? {
  Totals {
    mapped: try kibibytes(try field(status, "VmSize")),
    resident: try kibibytes(try field(status, "VmRSS")),
    mark: try kibibytes(try field(status, "VmHWM")),
  }
}

// Finds the value on the line "NAME: value".
fn field(lines: [u8], name: Str) -> [u8]? {
  for line in lines.split('\n') {
    if line.cut(':') is (key, some(value)) and key == name.bytes { return value.trim() }
  }

  none
}

// Converts "12 kB" to bytes.
fn kibibytes(value: [u8]) -> Size? {
  count = try (try value.trim().strip_suffix(" kB")).to_int()
  Size.of(try count.checked_mul(1024))
}
