// Parses the files that Linux keeps for each process in /proc. See proc(5).

// What a thread is doing. A blocked one is in a wait that signals don't interrupt, as for a disk.
pub type Activity = ended | stopped | blocked | running

pub data Stat {
  name: Text,
  activity: Activity,
  parent: Int,
  start_time: Int,
  is_in_foreground: Bool,
}

table activity_of(state: u8) -> Activity {
  'Z' or 'X' => :ended
  'T' or 't' => :stopped
  'D'        => :blocked
  else       => :running
}

// Parses /proc/PID/stat.
pub fn parse_stat(stat: [u8]) -> Stat? {
  // A process chooses its own name, which may have spaces and parentheses in it.
  (_, after_pid) = stat.cut('(')
  (name, after_name) = (try after_pid).cut_last(')')
  fields = (try after_name).words().list()
  [state, parent, group, _, _, foreground_group, ..] = fields else return none
  Stat {
    name: name.utf8_lossy(),
    activity: activity_of(try state.first()),
    parent: try parent.to_int(),
    start_time: try (try fields.get(19)).to_int(),
    is_in_foreground: group == foreground_group,
  }
}
