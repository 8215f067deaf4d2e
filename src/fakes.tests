// Stand-ins for the command's processes, in simulated time, and for a capture of them.
import io
import tasks
import ./groups { Kin }
import ./plan { Reason }
import ./processes { Effort, Id, Member, Processes, Usage }
import ./procfs { Activity, MachineUsage }
import ./snapshot { ProcessMemory, Region, Snapshot }
import ./watch { Capture }

pub const mib = 1 << 20

pub type Quirk =
  | ordinary
  | slow_to_stop
  | never_stops
  | blocked
  | already_stopped
  | another_users
  | traced
  | held_by_tracer
  | forks_as_it_stops
  | resumed_while_read
  | replaced_while_read
  | fails_when_read
  // These are in the middle of a write. The second is only found waiting now and then.
  | writing
  | streaming
  | writing_and_heeding_children
  | writing_and_traced
  // It begins a write just before it would be stopped.
  | about_to_write

// So many bytes are dealt with at an even pace.
pub data Work { from: MonotonicTime, length: Duration, bytes: Size }

fn Work.done(self) -> Size {
  time = min(max(Clock.monotonic() - @from, 0s), @length)
  Size(@bytes / 4096 * time.micros() / @length.micros() * 4096)
}

pub data FakeProcess {
  pid: Int,
  start_time: Int = 0,
  parent: Int = 1,
  // The keeper is process 1, and is in group 1 and session 1.
  group: Int = 1,
  session: Int = 1,
  // It has let go of its memory, so it isn't listed, and goes at `ends`.
  is_ending: Bool = false,
  resident: Size = 0,
  // What it has resident from each of these times on.
  changes: List<(MonotonicTime, Size)> = [],
  // How much of that is the start of a grid, which is shared with the others that have it.
  grid: Size = 0,
  // It overwrites the grid from the end, and takes memory that it frees before anyone can see it.
  overwriting: Work? = none,
  churning: Work? = none,
  copied: Size = 0,
  wasted: Size = 0,
  // The file that it has mapped from each of these times on, and has now. File 0 is none.
  remaps: List<(MonotonicTime, Int)> = [],
  file: Int = 0,
  file_faults: Size = 0,
  born: MonotonicTime? = none,
  ends: MonotonicTime? = none,
  mirrors_parent: Bool = false,
  twin_of: Id? = none,
  offsets: List<Size> = [],
  quirk: Quirk = :ordinary,
  stop_sent_at: MonotonicTime? = none,
  looks: Int = 0,
  // When its write is over, and it becomes an ordinary process.
  write_ends: MonotonicTime? = none,
}

fn FakeProcess.is_alive(self) -> Bool {
  now = Clock.monotonic()
  (@born else now) <= now and not (@ends is some(end) and end <= now)
}

// Files 1 to 6 are alike in size, so the counters don't show a swap of one for another.
pub fn file_size(file: Int) -> Size {
  Size(if file == 0 { 0 } else { max(file - 5, 1) * 100 * mib })
}

fn FakeProcess.whole(self) -> Size { @resident + file_size(@file) }

fn FakeProcess.inherited(self) -> Int { @grid - @copied }

pub fn FakeProcess.activity(self) -> Activity {
  if not @is_alive() { return :ended }
  if @quirk is :already_stopped | :held_by_tracer { return :stopped }
  if @quirk == :blocked { return :blocked }
  sent_at = @stop_sent_at else return :running
  match @quirk {
    :never_stops => :running
    :slow_to_stop if Clock.monotonic() - sent_at < 20ms => :running
    else => :stopped
  }
}

pub fn Quirk.is_traced(self) -> Bool { self is :traced | :held_by_tracer | :writing_and_traced }

pub fn Quirk.is_writing(self) -> Bool {
  self is :writing | :streaming | :writing_and_heeding_children | :writing_and_traced
}

// Whether a pause can only count its total.
pub fn Quirk.goes_unstopped(self) -> Bool { self == :another_users or @is_traced() }

pub data FakeProcesses {
  all: List<FakeProcess>,
  // How long it takes to read one process's totals.
  read_time: Duration = 0s,
  smaps_time: Duration = 0s,
  // Another program takes memory meanwhile.
  outsider: Work? = none,
  has_machine_counters: Bool = true,
  time_in_smaps: Duration = 0s,
  // Whether any process that could have been stopped was running when a reading was made.
  was_read_in_motion: Bool = false,
  was_stop_seen_by_parent: Bool = false,
  was_signal_seen_by_tracer: Bool = false,
  was_write_cut_short: Bool = false,
  was_hangup_risked: Bool = false,
}

pub fn id_of(pid: Int) -> Id { Id { pid, start_time: 0 } }

// A capture of processes whose heaps have these sizes, in MiB.
pub fn capture_of(time: Duration, sizes: [Int], reason: Reason = :crest) -> Capture {
  processes = List.filled_by(sizes.size, at => {
    resident = Size(sizes[at] * mib)
    heap = Region { kind: :heap, name: "[heap]", resident, proportional: resident / 2 }
    ProcessMemory { id: id_of(100 + at), name: "job", regions: [heap] }
  })

  snapshot = Snapshot { processes, quick_total: Size(sizes.sum() * mib) }
  Capture { time, reason, snapshot }
}

fn FakeProcesses.index_of(self, id: Id) -> Int {
  @all.find_where(process => process.pid == id.pid) else panic("it was listed")
}

fn FakeProcesses.read_totals(edit self, at: Int) {
  @all[at].catch_up()
  if @read_time > 0s { _ = tasks.sleep(@read_time) }
}

fn FakeProcess.catch_up(edit self) {
  if @stop_sent_at is not none or not @is_alive() { return }
  now = Clock.monotonic()
  if @changes.last_where(((from, _)) => from <= now) is some(change) { @resident = change.1 }

  // One fault maps a whole MiB.
  remapped = @remaps.filter(((from, _)) => from <= now).map(remap => remap.1)
  @file = remapped.last() else 0
  @file_faults = Size(remapped.sum(file => file_size(file)) / mib * 4096)
  @copied = @overwriting?.done() else 0
  @wasted = @churning?.done() else 0
}

// What the processes have now, with each page counted once.
pub fn FakeProcesses.true_total(edit self) -> Int {
  for edit process in @all { process.catch_up() }
  living = @all.filter(process => process.is_alive())
  living.sum(process => process.resident - process.inherited())
    + (living.map(process => process.inherited()).max() else 0)
    + @distinct_files()
}

fn FakeProcesses.distinct_files(self) -> Size {
  files = Set.of(@all.filter(process => process.is_alive()).map(process => process.file))
  Size(files.keys().sum(file => file_size(file)))
}

// Whether its stop would cut short a write. The SIGCHLD would interrupt some parents.
pub fn FakeProcesses.is_stop_harmful(self, process: FakeProcess) -> Bool {
  process.quirk.is_writing() or process.quirk == :about_to_write or @all.any(parent => {
    parent.pid == process.parent
      and parent.quirk is :writing_and_heeding_children | :writing_and_traced
  })
}

// Whether it runs, though it could have been stopped.
fn FakeProcesses.is_running(self, pid: Int) -> Bool {
  @all.any(process => {
    process.pid == pid
      and process.activity() == :running
      and not process.quirk.goes_unstopped()
      and not @is_stop_harmful(process)
  })
}

// Linux hangs up on a group that has a stopped process, when it loses its last member whose parent
// is in another group of its session. Any process may end while it isn't at rest. In the keeper's
// own session, the keeper takes the place of a parent that ends.
fn FakeProcesses.check_for_hangup(edit self) {
  living = @all.filter(process => process.is_alive())
  for held in living.filter(process => process.stop_sent_at is not none and process.session != 1) {
    var is_tied = false, is_tied_fast = false
    for member in living.filter(process => process.group == held.group) {
      parent = living.first_where(process => process.pid == member.parent) else continue
      if parent.session != member.session or parent.group == member.group { continue }
      is_tied = true
      if parent.is_kept_still() and (member.pid == held.pid or member.is_kept_still()) {
        is_tied_fast = true
      }
    }

    if is_tied and not is_tied_fast { @was_hangup_risked = true }
  }
}

fn FakeProcess.is_kept_still(self) -> Bool {
  @quirk == :already_stopped or (@stop_sent_at is not none and @activity() != :running)
}

fn FakeProcesses.smaps_of(self, process: FakeProcess) -> Text {
  var proportional = process.resident - process.inherited(), shared = 0, from = 0
  grids = @all.filter(other => other.is_alive()).map(other => other.inherited()).sorted()
  for at, grid in grids {
    users = grids.size - at
    length = min(grid, process.inherited()) - from
    proportional += length / users
    if users > 1 { shared += length }
    from += length
  }

  "1000-2000 rw-p 0 00:00 0 [heap]\nRss: {process.resident / 1024} kB\n"
    + "Anonymous: {process.resident / 1024} kB\nPss: {proportional / 1024} kB\nShared_Dirty: {shared / 1024} kB\n"
    + @file_smaps(process.file)
}

fn FakeProcesses.file_smaps(self, file: Int) -> Text {
  users = @all.count(other => other.is_alive() and other.file == file)
  size = file_size(file) / 1024
  "10000000-{(0x10000000 + file_size(file)).hex(1)} r--s 0 fe:00 {file} /tile{file}\nRss: {size} kB\n"
    + "Pss: {size / users} kB\nShared_Clean: {if users > 1 { size } else { 0 }} kB\n"
}

pub fn FakeProcesses.is_any_held(self) -> Bool {
  @all.any(process => process.stop_sent_at is not none)
}

pub FakeProcesses is Processes {
  fn list(edit self) -> Processes.list {
    for at in 0..@all.size { @read_totals(at) }

    living = @all.filter(process => process.is_alive())
    holders = groups.holders(
      living.map(process => {
        Kin {
          pid: process.pid,
          parent: process.parent,
          group: process.group,
          session: process.session,
        }
      }),
      home: 1,
    )

    :ok(living.filter(process => not process.is_ending).map(process => Member {
      id: Id { pid: process.pid, start_time: process.start_time },
      parent: process.parent,
      name: "job{process.pid}",
      resident: process.whole(),
      mark: process.whole(),
      mirrors_parent: process.mirrors_parent,
      twin_of: process.twin_of,
      holder: holders.get(process.pid),
    }))
  }

  fn resident(edit self, id: Id) -> Processes.resident {
    at = @index_of(id)
    @read_totals(at)
    :ok(if @all[at].is_alive() { @all[at].whole() } else { 0 })
  }

  fn usage(edit self, id: Id) -> Processes.usage {
    at = @index_of(id)
    @read_totals(at)
    if not @all[at].is_alive() { return :ok(none) }
    FakeProcess { resident, born, copied, wasted, file_faults, .. } = @all[at]
    :ok(Usage {
      resident: @all[at].whole(),
      anonymous: resident,
      faulted: copied + wasted + file_faults,
      has_own_program: born is none,
    })
  }

  fn machine_usage(edit self) -> Processes.machine_usage {
    if not @has_machine_counters { return :ok(none) }
    outside = @outsider?.done() else 0
    total = @true_total()
    mapped = @distinct_files()
    faulted = @all.sum(process => process.copied + process.wasted + process.file_faults) + outside
    :ok(MachineUsage { anonymous: Size(total - mapped + outside), mapped, faulted })
  }

  fn activity(self, id: Id) -> Processes.activity { :ok(@all[@index_of(id)].activity()) }

  fn is_traced(self, id: Id) -> Processes.is_traced { :ok(@all[@index_of(id)].quirk.is_traced()) }

  fn writes(edit self, id: Id) -> Processes.writes {
    edit process = @all[@index_of(id)]
    if process.write_ends is some(end) and end <= Clock.monotonic() { process.quirk = :ordinary }
    quirk = process.quirk
    :ok(if quirk.is_writing() and quirk != :streaming { :waiting } else { :running([id.pid]) })
  }

  // A stream is found waiting at every third look. The others work without a break.
  fn effort(edit self, id: Id, _thread: Int) -> Processes.effort {
    edit process = @all[@index_of(id)]
    process.looks += 1
    :ok(
      if process.quirk == :streaming {
        Effort {
          call: if process.looks % 3 == 0 { :write } else { :running },
          time: process.looks * 20us,
        }
      } else {
        Effort { call: :running, time: process.looks * 1ms }
      }
    )
  }

  fn heed(self, id: Id) -> Processes.heed {
    :ok(
      if @all[@index_of(id)].quirk == :writing_and_heeding_children { :catches } else { :ignores }
    )
  }

  fn expect_echo(self, _parent: Id) -> Processes.expect_echo { :done }

  fn undo_echoes(self) -> Processes.undo_echoes { :done }

  fn smaps(edit self, id: Id) -> Processes.smaps {
    if @all.any(process => @is_running(process.pid)) { @was_read_in_motion = true }
    edit process = @all[@index_of(id)]
    match process.quirk {
      :fails_when_read => return :failed(io.error("/proc", :too_many))
      :resumed_while_read => process.stop_sent_at = none
      :replaced_while_read => process.start_time += 1
      else => {}
    }

    @time_in_smaps += @smaps_time
    if @smaps_time > 0s { _ = tasks.sleep(@smaps_time) }
    for edit each_process in @all { each_process.catch_up() }
    asked = @all[@index_of(id)]
    :ok(
      if asked.is_alive() and asked.quirk != :another_users {
        @smaps_of(asked).into_bytes()
      } else {
        []
      }
    )
  }

  fn offsets(self, id: Id, _inode: Int) -> Processes.offsets { :ok(@all[@index_of(id)].offsets) }

  fn stop(edit self, id: Id) -> Processes.stop {
    at = @index_of(id)
    if @all[at].quirk == :another_users { return :refused }
    if @all[at].quirk == :about_to_write { return :writing }
    if @is_stop_harmful(@all[at]) { @was_write_cut_short = true }
    if @is_running(@all[at].parent) { @was_stop_seen_by_parent = true }
    if @all[at].quirk.is_traced() { @was_signal_seen_by_tracer = true }
    @all[at].stop_sent_at = Clock.monotonic()
    @check_for_hangup()
    if @all[at].quirk == :forks_as_it_stops {
      @all.push(FakeProcess { pid: id.pid + 10_000, parent: id.pid, resident: mib })
    }

    :sent
  }

  fn resume(edit self, id: Id) -> Processes.resume {
    edit process = @all[@index_of(id)]
    if process.quirk.is_traced() { @was_signal_seen_by_tracer = true }
    process.stop_sent_at = none
    if process.quirk == :already_stopped { process.quirk = :ordinary }
    @check_for_hangup()
    :done
  }
}
