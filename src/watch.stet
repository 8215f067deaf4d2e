// Follows the command from start to end.
import ./curve { Curve, Levels, Point }
import ./pause
import ./plan { Plan, Reason, Sample }
import ./processes
import ./snapshot { Snapshot }

const slow_interval = 10ms
const fast_interval = 1ms

pub data Capture { time: Duration, reason: Reason, snapshot: Snapshot }

// All that was learned about one run. Its times leave out the pauses.
pub data Record {
  length: Duration = 0s,
  samples: Int = 0,
  curve: Curve = Curve.new(),
  levels: Levels = Levels.new(),
  // The highest high-water mark of any one process.
  kernel_mark: Size = 0,
  // The length of each pause, including those that gave no capture.
  pauses: List<Duration> = [],
  captures: List<Capture> = [],
}

fn Record.add_sample(edit self, time: Duration, total: Size, mark: Size) {
  @samples += 1
  @levels.add(total, time - @length)
  @length = time

  // A mark that has risen shows a peak since the last sample, even if it's already over.
  @curve.add(Point { time, bytes: if mark > @kernel_mark { max(total, mark) } else { total } })
  @kernel_mark = max(@kernel_mark, mark)
}

// Takes in the mark that the kernel gives when the command has ended.
pub fn Record.finish(edit self, mark: Size) {
  if mark > @kernel_mark { @curve.add(Point { time: @length, bytes: mark }) }
  @kernel_mark = max(@kernel_mark, mark)
}

// `wait` waits for about the given time, and returns whether the command is still running.
pub fn watch(allowance: Size, wait: fn(Duration) -> Bool) -> Record {
  // The allowance is never exceeded, whatever the plan proposes, and every pause is reported.
  claim pause.take_snapshot.calls.size <= allowance
  claim if succeeds { result.pauses.size == pause.take_snapshot.calls.size }

  var record = Record {}, planner = Plan.new(), start = Clock.monotonic()
  loop {
    members = processes.members()
    time = Clock.monotonic() - start
    total = processes.total_resident(members)
    record.add_sample(time, total, processes.highest_mark(members))
    planner.add_sample(Sample { time, total })

    left = allowance - record.pauses.size
    if left > 0 and planner.decide(left, record.levels) is some(reason) {
      pause.Pause { length, snapshot } = pause.take_snapshot()
      start += length
      record.pauses.push(length)
      planner.add_pause(reason, snapshot?.quick_total)
      if snapshot is some(taken) {
        record.captures.push(Capture { time, reason, snapshot: taken })
      }
    }

    if not wait(if planner.is_alert() { fast_interval } else { slow_interval }) { return record }
  }
}
