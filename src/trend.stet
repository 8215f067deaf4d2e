// Tells from the quick totals whether memory is climbing, falling or holding.

// A smaller change than this, or than a 200th of the total, is noise.
const least_step = 256 << 10

// How long memory has to hold before a climb counts as over, unless the climb itself was slow.
pub const least_patience = 5ms

pub type Trend {
  // The total at the last change that wasn't noise.
  level: Size = 0,
  changed_at: Duration = 0s,
  last_change_was_rise: Bool = true,
  // How long each of the last two rises took for one step.
  step_times: (Duration, Duration) = (0s, 0s),
}

pub fn Trend.new() -> Trend { Trend {} }

pub fn Trend.add(edit self, time: Duration, total: Size) {
  step = max(least_step, @level / 200)
  steps = (total - @level) / step
  if steps == 0 { return }
  if steps > 0 { @step_times = (@step_times.1, (time - @changed_at) / steps) }
  @level = total
  @changed_at = time
  @last_change_was_rise = steps > 0
}

pub fn Trend.held_for(self, now: Duration) -> Duration { now - @changed_at }

// A slow climb is quiet between its steps, so it isn't over until a few of them fail to come. The
// quicker of two is used because the first rise after a long rest says nothing about the speed.
pub fn Trend.is_climbing(self, now: Duration, patience: Duration) -> Bool {
  step_time = min(@step_times.0, @step_times.1)
  @last_change_was_rise and @held_for(now) < max(patience, step_time * 3)
}
