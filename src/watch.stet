// Follows the command from start to end.
import ./processes
import ./trend { Trend }

const slow_interval = 10ms
const fast_interval = 1ms

// Memory often rests on its way up, so the fast pace outlasts a climb by this long.
const fast_after_climb = 50ms

// All that was learned about one run.
pub data Record {
  samples: Int = 0,
  highest_total: Size = 0,
  // The highest high-water mark of any one process.
  kernel_mark: Size = 0,
}

// `wait` waits for about the given time, and returns whether the command is still running.
pub fn watch(wait: fn(Duration) -> Bool) -> Record {
  start = Clock.monotonic()
  var record = Record {}, memory = Trend.new()
  loop {
    members = processes.members()
    time = Clock.monotonic() - start
    total = processes.total_resident(members)
    memory.add(time, total)
    record.samples += 1
    record.highest_total = max(record.highest_total, total)
    record.kernel_mark = max(record.kernel_mark, processes.highest_mark(members))

    interval = if memory.is_climbing(time, fast_after_climb) {
      fast_interval
    } else {
      slow_interval
    }

    if not wait(interval) { return record }
  }
}
