// Provides the real Processes. It answers from /proc, and pauses with signals.
import unix
import ./calls { Call }
import ./descendants { Child }
import ./echoes { Echoes }
import ./guardian { Guardian }
import ./keeper { Keeper }
import ./proc
import ./processes { Effort, Heed, Id, Member, Processes, Usage, Writes }
import ./procfs
import ./snapshot { Count }
import ./twins { Twins }

pub type Linux {
  own_pid: Int,
  page_size: Int,
  // The kind of processor, as uname gives it.
  machine: Text,
  guardian: Guardian,
  // Children of this program that aren't the command's, such as the guardian, or a shell's
  // `2> >(tee log)`.
  outsiders: List<Id>,
  keeper: Id? = none,
  anchor: Id? = none,
  echoes: Echoes = Echoes.new(),
  // None if each process is to count with its resident total, whoever else has that memory.
  twins: Twins?,
}

// Call this just before the command starts.
pub fn Linux.new(count: Count) -> Linux {
  own_pid = Process.pid()
  proc.check_children_are_listed(own_pid)

  // Where there's no smaps, every process counts whole, and the size isn't used.
  page_size = procfs.page_size(read_smaps(own_pid)) else 4096
  guardian = Guardian.start()
  var outsiders = List<Id>()
  for Child { pid, .. } in descendants.children(own_pid, proc.threads(own_pid)) {
    if proc.stat(pid, pid) is some(stat) { outsiders.push(Id { pid, start_time: stat.start_time }) }
  }

  twins = if count == :once { some(Twins.new()) } else { none }
  Linux { own_pid, page_size, machine: calls.machine(), guardian, outsiders, twins }
}

// Call this once the command has started.
pub fn Linux.follow(edit self, keeper: Keeper) {
  @keeper = keeper.id
  @anchor = keeper.anchor
  @outsiders.push(keeper.id)
  if keeper.anchor is some(id) { @outsiders.push(id) }
  @guardian.knows_keeper(keeper.id)
}

pub Linux is Processes {
  fn list(edit self) -> Processes.list {
    var members = descendants.walk(@own_pid, @outsiders, @keeper, @anchor) catch e {
      return :failed(e)
    }

    if edit @twins is some(twins) { twins.mark(edit members) }
    :ok(members)
  }

  fn resident(self, id: Id) -> Processes.resident {
    resident = read_resident(id.pid) catch e { return :failed(e) }
    :ok(resident)
  }

  fn usage(self, id: Id) -> Processes.usage {
    usage = read_usage(id.pid, @page_size) catch e { return :failed(e) }
    :ok(usage)
  }

  fn machine_usage(self) -> Processes.machine_usage {
    vmstat = proc.vmstat() catch e { return :failed(e) }
    :ok(procfs.parse_vmstat(vmstat, @page_size))
  }

  fn activity(self, id: Id) -> Processes.activity {
    activity = busiest_activity(id.pid) catch e { return :failed(e) }
    :ok(activity)
  }

  fn is_traced(self, id: Id) -> Processes.is_traced {
    is_traced = has_traced_thread(id.pid) catch e { return :failed(e) }
    :ok(is_traced)
  }

  fn writes(self, id: Id) -> Processes.writes {
    writes = find_writes(id.pid, @machine) catch e { return :failed(e) }
    :ok(writes)
  }

  fn effort(self, id: Id, thread: Int) -> Processes.effort {
    effort = read_effort(id.pid, thread, @machine) catch e { return :failed(e) }
    :ok(effort)
  }

  fn heed(self, id: Id) -> Processes.heed {
    heed = read_heed(id.pid, @machine) catch e { return :failed(e) }
    :ok(heed)
  }

  fn smaps(self, id: Id) -> Processes.smaps {
    smaps = read_smaps(id.pid) catch e { return :failed(e) }
    :ok(smaps)
  }

  fn offsets(self, id: Id, inode: Int) -> Processes.offsets {
    offsets = read_offsets(id.pid, inode) catch e { return :failed(e) }
    :ok(offsets)
  }

  fn stop(self, id: Id) -> Processes.stop {
    // This program may be killed at any point, so the guardian has to know first. It's only told to
    // forget the process if that wasn't stopped.
    claim before ProcessControl.signal_exact(pid, start_time, signal) {
      pid == id.pid
        and start_time == id.start_time
        and signal == :stop
        and Guardian.will_stop(_, id) returned _
    }

    // No stop is sent unless a look at every thread has just found none waiting in a write.
    claim before ProcessControl.signal_exact(pid, _, _) {
      last find_writes(pid, _) returned :running(_)
    }

    claim result is :writing or ProcessControl.signal_exact called
    claim (result is :sent) == ProcessControl.signal_exact returned :done
    claim result is :refused | :writing or Guardian.has_resumed never called

    @guardian.will_stop(id)

    // This comes last, to leave the least time for a write to begin.
    writes = find_writes(id.pid, @machine) catch _ { Writes.waiting }
    if writes is :running(_)
        and ProcessControl.signal_exact(id.pid, id.start_time, :stop) is :done {
      return :sent
    }

    @guardian.has_resumed(id)
    if writes is :waiting { :writing } else { :refused }
  }

  fn resume(self, id: Id) -> Processes.resume {
    // The process is sent SIGCONT, and only then does the guardian forget it.
    claim before ProcessControl.signal_exact(pid, start_time, signal) {
      pid == id.pid and start_time == id.start_time and signal == :cont
    }

    claim before Guardian.has_resumed(_, resumed) {
      resumed == id and ProcessControl.signal_exact returned _
    }

    claim Guardian.has_resumed called

    // Whoever may stop a process may resume it, so this only fails if it has ended.
    _ = ProcessControl.signal_exact(id.pid, id.start_time, :cont)
    @guardian.has_resumed(id)
    @echoes.settle(id)
    :done
  }

  fn expect_echo(edit self, parent: Id) -> Processes.expect_echo {
    @guardian.expects_echo(parent)
    @echoes.expect_from(parent)
    :done
  }

  fn undo_echoes(edit self) -> Processes.undo_echoes {
    for parent in @echoes.undo() { @guardian.expects_no_echo(parent) }
    :done
  }
}

// Listing the threads costs as much as a reading, so the main one is tried first.
fn read_totals(pid: Int) -> procfs.Totals? {
  proc.totals(pid, [pid]) else proc.totals(pid, proc.threads(pid))
}

fn read_resident(pid: Int) -> Size { read_totals(pid)?.resident else 0 }

fn read_usage(pid: Int, page_size: Int) -> Usage? {
  // This has the faults of all its threads. It's read first, so that what a child had before exec
  // is never taken for its own program's.
  stat = try proc.stat(pid)
  totals = try read_totals(pid)
  Usage {
    resident: totals.resident,
    anonymous: try totals.anonymous,
    faulted: Size(stat.page_faults * page_size),
    has_own_program: stat.has_own_program,
  }
}

fn read_smaps(pid: Int) -> List<u8> {
  for thread in proc.threads(pid) {
    smaps = proc.smaps(pid, thread)
    if not smaps.is_empty() { return smaps }
  }

  []
}

fn read_offsets(pid: Int, inode: Int) -> List<Size> {
  for thread in proc.threads(pid) {
    descriptors = proc.descriptors(pid, thread)
    if descriptors.is_empty() { continue }
    return descriptors.filter_map(descriptor => {
      procfs.read_offset(proc.fdinfo(pid, thread, descriptor), inode)
    })
  }

  []
}

fn busiest_activity(pid: Int) -> procfs.Activity {
  // Every thread is looked at, and a process isn't at rest while one of them runs or is blocked.
  claim if succeeds {
    any proc.threads(listed) returned all {
      listed == pid and every thread in all { proc.stat(pid, thread) called }
    }
  }

  claim if succeeds {
    every proc.stat(_, _) returned stat {
      (stat?.activity != :running or result == :running)
        and (stat?.activity != :blocked or result is :blocked | :running)
    }
  }

  thread_ids = proc.threads(pid)
  var busiest: procfs.Activity = :ended
  for at, thread in thread_ids {
    invariant every earlier in thread_ids[..at] { proc.stat(pid, earlier) called }

    stat = proc.stat(pid, thread) else continue
    if Int(stat.activity) > Int(busiest) { busiest = stat.activity }
  }

  busiest
}

// A tracer attaches to one thread at a time, and a stop reaches them all.
fn has_traced_thread(pid: Int) -> Bool {
  proc.threads(pid).any(thread => procfs.has_tracer(proc.status(pid, thread)))
}

// All its threads catch the same signals, and one that's to be read has to be blocked in them all.
fn read_heed(pid: Int, machine: Str) -> Heed {
  status = proc.status(pid, pid)
  if procfs.catches_sigchld(status) { return :catches }
  if not procfs.keeps_sigchld(status) { return :ignores }
  is_away = proc.stat(pid, pid)?.activity == :stopped or read_call(pid, pid, machine) == :sleep
  if is_away { :puts_off } else { :reads }
}

fn find_writes(pid: Int, machine: Str) -> Writes {
  // Every thread is asked, unless one is found waiting in a write.
  claim if succeeds and result is :running(_) {
    (any proc.threads(listed) returned all {
      listed == pid and every thread in all { read_call(pid, thread, _) called }
    }) and every read_call(_, _, _) returned call { call != :write }
  }

  thread_ids = proc.threads(pid)
  var running = List<Int>()
  for at, thread in thread_ids {
    invariant every earlier in thread_ids[..at] { read_call(pid, earlier, _) called }

    call = read_call(pid, thread, machine)
    if call == :write { return :waiting }
    if call == :running { running.push(thread) }
  }

  :running(running)
}

fn read_call(pid: Int, thread: Int, machine: Str) -> Call {
  syscall = proc.syscall(pid, thread)
  if calls.parse(syscall, machine) is some(call) { return call }

  // It's hidden, unless the thread has ended.
  stat = proc.stat(pid, thread) else return :other
  if stat.is_runnable {
    :running
  } else if stat.activity is :ended | :stopped {
    :other
  } else {
    :write
  }
}

fn read_effort(pid: Int, thread: Int, machine: Str) -> Effort? {
  call = read_call(pid, thread, machine)
  status = proc.status(pid, thread)
  Effort {
    call,
    waits: try procfs.waits(status),
    // Not every kernel keeps this.
    time: procfs.processor_time(proc.schedstat(pid, thread)) else 0s,
    page_faults: (try proc.stat(pid, thread)).page_faults,
    anonymous: try procfs.parse_status(status)?.anonymous,
  }
}
