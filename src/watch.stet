// Follows the command from start to end.
import ./curve { Curve, Levels, Point }
import ./processes
import ./trend { Trend }

const slow_interval = 10ms
const fast_interval = 1ms

// Memory often rests on its way up, so the fast pace outlasts a climb by this long.
const fast_after_climb = 50ms

// All that was learned about one run.
pub data Record {
  length: Duration = 0s,
  samples: Int = 0,
  curve: Curve = Curve.new(),
  levels: Levels = Levels.new(),
  // The highest high-water mark of any one process.
  kernel_mark: Size = 0,
}

fn Record.add_sample(edit self, time: Duration, total: Size, mark: Size) {
  @samples += 1
  @levels.add(total, time - @length)
  @length = time

  // A mark that has risen shows a peak since the last sample, even if it's already over.
  @curve.add(Point { time, bytes: if mark > @kernel_mark { max(total, mark) } else { total } })
  @kernel_mark = max(@kernel_mark, mark)
}

// Takes in the mark that the kernel gives when the command has ended.
pub fn Record.finish(edit self, mark: Size) {
  if mark > @kernel_mark { @curve.add(Point { time: @length, bytes: mark }) }
  @kernel_mark = max(@kernel_mark, mark)
}

// `wait` waits for about the given time, and returns whether the command is still running.
pub fn watch(wait: fn(Duration) -> Bool) -> Record {
  start = Clock.monotonic()
  var record = Record {}, memory = Trend.new()
  loop {
    members = processes.members()
    time = Clock.monotonic() - start
    total = processes.total_resident(members)
    memory.add(time, total)
    record.add_sample(time, total, processes.highest_mark(members))

    is_alert = memory.is_climbing(time, fast_after_climb)
    if not wait(if is_alert { fast_interval } else { slow_interval }) { return record }
  }
}
