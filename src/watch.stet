// Follows the command from start to end.
import ./curve { Curve, Levels, Plateau, Point }
import ./forecast { Forecast }
import ./input { InputFile, Place, Tracker }
import ./pause
import ./plan { Plan, Reason, Sample }
import ./processes { Member, Processes }
import ./programs { Programs }
import ./sampler { Sampler }
import ./snapshot { Count, Snapshot }

pub data Capture { time: Duration, place: Place = Place {}, reason: Reason, snapshot: Snapshot }

// All that was learned about one run. Its times leave out the pauses.
pub data Record {
  length: Duration = 0s,
  samples: Int = 0,
  was_input_seen: Bool = false,
  curve: Curve = Curve.new(),
  levels: Levels = Levels.new(),
  plateau: Plateau = Plateau.new(),
  // The highest high-water mark of any one process. Each reached its own at a different moment.
  kernel_mark: Size = 0,
  // That process's name, if it was seen near its mark.
  mark_owner: Text? = none,
  // These are kept whether or not they're asked for, so that asking can't change the watch.
  programs: Programs = Programs.new(),
  // The length of each pause, including those that gave no capture.
  pauses: List<Duration> = [],
  captures: List<Capture> = [],
}

fn Record.add_sample(edit self, sample: Sample, members: [Member]) {
  // The mark is the highest of any one process so far, and never a sum.
  claim @kernel_mark >= old @kernel_mark and every member in members { member.mark <= @kernel_mark }
  claim @kernel_mark == old @kernel_mark or any member in members { member.mark == @kernel_mark }
  claim if (old @programs).are_within(old @kernel_mark) { @programs.are_within(@kernel_mark) }

  Sample { time, total, place } = sample
  @samples += 1
  @levels.add(total, time - @length)
  @length = time
  @curve.add(Point { time, bytes: total, place })
  @plateau.add(Point { time, bytes: total })
  @programs.add(members)
  if members.max_by(member => member.mark) is some(holder) and holder.mark > @kernel_mark {
    @kernel_mark = holder.mark
    @mark_owner = "{holder.name} ({holder.id.pid})"

    // A mark that has risen shows a peak since the last sample, even if it's already over.
    @curve.add(Point { time, bytes: holder.mark, place })
  }
}

// Takes in the mark that the kernel gives when the command has ended. That doesn't say whose it is
// or when it was reached, so it isn't put on the curve.
pub fn Record.finish(edit self, mark: Size) {
  claim @kernel_mark == max(old @kernel_mark, mark)

  if mark > @kernel_mark + @kernel_mark / 20 { @mark_owner = none }
  @kernel_mark = max(@kernel_mark, mark)
}

// `wait` waits for about the given time, and returns whether the command is still running.
pub fn watch(
  allowance: Size,
  count: Count,
  file: InputFile?,
  expected: Forecast?,
  wait: fn(Duration) -> Bool,
) -> Record {
  // The allowance is never exceeded, whatever the plan proposes, and every pause is reported.
  claim pause.take_snapshot.calls.size <= allowance
  claim if succeeds { result.pauses.size == pause.take_snapshot.calls.size }

  // Each capture is the whole snapshot of a single pause, and no snapshot is lost.
  claim if succeeds { are_snapshots_taken(result.captures) }
  claim before pause.take_snapshot(asked) { asked == count }

  // The mark is the highest that any one process showed in a sample.
  claim if succeeds { is_highest_sampled(result.kernel_mark) }
  claim before Record.add_sample(_, _, sampled) { processes.members returned sampled }

  // A program's figure is the highest that one of its processes showed, and isn't above the mark.
  claim if succeeds { are_peaks_sampled(result.programs) }
  claim if succeeds { result.programs.are_within(result.kernel_mark) }

  var record = Record {}, planner = Plan.new(allowance, expected), start = Clock.monotonic()
  var tracker = Tracker.new(file), totals = Sampler.new(count)
  loop {
    invariant pause.take_snapshot.calls.size == record.pauses.size <= allowance
    invariant is_highest_sampled(record.kernel_mark)
    invariant are_peaks_sampled(record.programs) and record.programs.are_within(record.kernel_mark)

    _ = Processes.undo_echoes()
    members = processes.members()
    total = totals.total(members)
    time = Clock.monotonic() - start
    place = tracker.place(time, members)
    record.was_input_seen = tracker.was_seen
    sample = Sample { time, total, place }
    record.add_sample(sample, members)
    planner.add_sample(sample)

    left = allowance - record.pauses.size
    if left > 0 and planner.decide(left, record.levels) is some(reason) {
      pause.Pause { length, snapshot } = pause.take_snapshot(count)
      start += length
      record.pauses.push(length)
      planner.add_pause(reason, snapshot?.quick_total)
      if snapshot is some(taken) {
        record.captures.push(Capture { time, place, reason, snapshot: taken })
      }
    }

    if not wait(totals.interval(members, planner.is_alert())) { return record }
  }
}

spec fn are_snapshots_taken(captures: [Capture]) -> Bool {
  are_all_taken = every capture in captures {
    any pause.take_snapshot(_) returned paused {
      paused.snapshot is some(taken) and identical(taken, capture.snapshot)
    }
  }

  are_all_kept = every pause.take_snapshot(_) returned paused {
    if paused.snapshot is some(taken) {
      any capture in captures { identical(taken, capture.snapshot) }
    }
  }

  are_all_taken and are_all_kept
}

spec fn is_highest_sampled(mark: Int) -> Bool {
  is_a_mark = any Record.add_sample(_, _, members) returned _ {
    any member in members { member.mark == mark }
  }

  (mark == 0 or is_a_mark)
    and every Record.add_sample(_, _, members) returned _ {
      every member in members { member.mark <= mark }
    }
}

spec fn are_peaks_sampled(kept: Programs) -> Bool {
  are_all_marks = every _, peak in kept.peaks {
    any Record.add_sample(_, _, members) returned _ { peak.is_among(members) }
  }

  are_all_marks and every Record.add_sample(_, _, members) returned _ { kept.covers(members) }
}
