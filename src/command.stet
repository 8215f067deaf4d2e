// Starts the user's command, passes signals on to it, and learns how it ended.
import exec
import sockets
import unix { SignalKind }
import ./best_effort
import ./keeper { Keeper }
import ./launch { NotStarted }

pub type Ending = exited(u8) | killed(Int)

// The exit code that a shell would report.
pub fn Ending.exit_code(self) -> u8 {
  claim if self is :exited(code) { result == code }
  claim if self is :killed(signal) { result == 128 + signal }

  match self {
    :exited(code) => code
    :killed(signal) => u8(128 + signal)
  }
}

pub data Outcome {
  ending: Ending,
  // The highest high-water mark of any one process that has ended, in bytes, or 0 if none is known.
  kernel_mark: Size,
}

pub unique type Running {
  pid: Int,
  pub readonly keeper: Keeper,
  // A final mark that's no higher than this may be the keeper's own.
  keeper_memory: Size,
  // The command, once it has ended and passed from the keeper to this program.
  ended: exec.ChildId? = none,
  // The children that this program had before the command, until each is reaped.
  outsiders: Set<Int>,
  orphans_mark: Size = 0,
}

pub fn start(program: Str, arguments: [Text]) -> Running {
  claim if succeeds { result.orphans_mark == 0 }

  launch.adopt_orphans()

  // In this order, one that ends meanwhile is still listed.
  (:ok(living), :ok(ended)) = (Exec.adopted(), Exec.unreaped()) else fail NotStarted {
    exit_code: 125,
    reason: "its orphans can't be told from other processes",
  }

  keeper = Keeper.start(program, arguments)
  pid = keeper.find_command()
  keeper_memory = keeper.most_memory()
  keeper.acknowledge()
  Running { pid, keeper, keeper_memory, outsiders: Set.of(living + ended) }
}

// Waits for up to `time`, and returns whether the command is still running.
pub fn Running.wait(edit self, signals: sockets.SignalQueue, time: Duration) -> Bool {
  // A signal that's caught is passed on, unless the command has it already.
  claim after sockets.SignalQueue.next(_, _) returned some(signal) {
    signal == :chld
      or has_from_keyboard(signal, _) returned true
      or ProcessControl.signal(old @pid, signal) called
  }

  // It's sent no other, so it can't be paused from here.
  claim before ProcessControl.signal(_, sent) { sockets.SignalQueue.next(_, _) returned some(sent) }
  claim never uses ProcessControl except [ProcessControl.signal]

  // The mark of an orphan that's reaped meanwhile is kept until the end.
  claim @orphans_mark >= old @orphans_mark and covers_marks_given(@orphans_mark)
  claim @orphans_mark == old @orphans_mark or is_mark_given(@orphans_mark)

  match signals.next(wait: time) {
    none | some(:chld) => @reap_orphans()
    // Sending only fails if the command has become another user's. Its pid can't have been reused,
    // since only `finish` reaps it.
    some(signal) => if not has_from_keyboard(signal, @pid) {
      _ = ProcessControl.signal(@pid, signal)
    }
  }

  @ended is none
}

// One that's missed here is still listed at the next call.
fn Running.reap_orphans(edit self) {
  claim @orphans_mark >= old @orphans_mark and covers_marks_given(@orphans_mark)
  claim @orphans_mark == old @orphans_mark or is_mark_given(@orphans_mark)

  :ok(pids) = Exec.unreaped() else return
  for pid in pids {
    :ok(orphan) = Exec.take_adopted(pid) else continue
    if pid == @pid {
      @ended = orphan.into_id()
      continue
    }

    is_outsider = @outsiders.swap_remove(pid)
    if not is_outsider { @orphans_mark = max(@orphans_mark, high_water_mark(orphan)) }
    _ = exec.wait_for_end(orphan)
  }
}

// A terminal sends Ctrl-C and Ctrl-\ to its whole foreground group, so the command has them
// already, unless it has left this program's group, as timeout does.
fn has_from_keyboard(signal: SignalKind, command_pid: Int) -> Bool {
  claim if result { signal is :int | :quit }

  if signal is not :int | :quit { return false }
  (some(own), some(command)) =
    (best_effort.stat(Process.pid()), best_effort.stat(command_pid)) else return false
  own.is_in_foreground and command.group == own.group
}

// Call this once `wait` has returned false.
pub fn Running.finish(take self) -> Outcome {
  // The kernel is asked for the command's mark. That one and the orphans' are all taken in,
  // unless they may be the keeper's own memory.
  claim @ended is some(child) and Exec.resource_usage(child) called
  claim max(result.kernel_mark, @keeper_memory) >= @orphans_mark
  claim covers_marks_given(max(result.kernel_mark, @keeper_memory))
  claim result.kernel_mark == 0 or result.kernel_mark > @keeper_memory
  claim result.kernel_mark == 0
    or result.kernel_mark == @orphans_mark
    or is_mark_given(result.kernel_mark)

  // The ending is the command's own, and not an orphan's.
  claim any exec.wait_for_end(ended) returned how {
    @ended is some(child) and ended == child and match result.ending {
      :exited(code) => how is :exited(number) and number == code
      :killed(signal) => how is :killed(number) and number == signal
    }
  }

  child = @ended else panic("`wait` has returned false")

  // The keeper's mark covers the orphans that it reaped. If it has an anchor, it becomes an orphan
  // itself when that ends.
  keeper_mark = if @keeper.anchor is none { high_water_mark(@keeper.child) } else { 0 }
  _ = exec.wait_for_end(@keeper.child)
  @reap_orphans()
  highest = max(high_water_mark(child), max(keeper_mark, @orphans_mark))
  ending: Ending = match exec.wait_for_end(child) {
    :exited(code) => :exited(u8(code))
    :killed(signal) => :killed(signal)
    :gone | :timed_out => panic("the command has ended, and nothing else waits for it")
  }

  Outcome { ending, kernel_mark: if highest > @keeper_memory { highest } else { 0 } }
}

// Covers a child that has ended, and the processes that it waited for.
fn high_water_mark(child: exec.Child) -> Size {
  if Exec.resource_usage(child) is :ok(_, _, some(bytes)) { Size(bytes) } else { 0 }
}

spec fn covers_marks_given(mark: Int) -> Bool {
  every Exec.resource_usage(_) returned usage {
    if usage is :ok(_, _, some(bytes)) { bytes <= mark }
  }
}

spec fn is_mark_given(mark: Int) -> Bool {
  any Exec.resource_usage(_) returned usage { usage is :ok(_, _, some(bytes)) and bytes == mark }
}
