// Decides, at each sample, whether to spend a pause. It only proposes: src/watch keeps the count.
import ./curve { Levels }
import ./trend { Trend }

// Programs pass through small totals as they start, so those only count once they have held.
const small_total = 32 << 20
const settled_time = 100ms

// No pause is worth a smaller gain than this.
const least_gain = 512 << 10

// After a pause that gave no reading, the processes get this long to calm down.
const retry_delay = 250ms

pub type Reason =
  | climb    // Memory is still rising, but may be freed without resting at the top.
  | crest    // It has stopped rising, above all earlier readings.
  | typical  // It's resting at its usual level.

pub data Sample { time: Duration, total: Size }

data Taken { sample: Sample, reason: Reason }

pub type Plan {
  trend: Trend = Trend.new(),
  now: Sample = Sample { time: 0s, total: 0 },
  // How much the total rose since the sample before.
  last_rise: Size = 0,
  highest_total: Size = 0,
  // The top of the highest peak that's over. A command that works in batches may reach it again.
  earlier_top: Size = 0,
  taken: List<Taken> = [],
  not_before: Duration = 0s,
}

pub fn Plan.new() -> Plan { Plan {} }

pub fn Plan.add_sample(edit self, sample: Sample) {
  @trend.add(sample.time, sample.total)
  @last_rise = Size(max(sample.total - @now.total, 0))
  @highest_total = max(@highest_total, sample.total)
  if sample.total < percent(@highest_total, 75) { @earlier_top = @highest_total }
  @now = sample
}

// `total` is the quick total during the pause, or none if the pause gave no reading.
pub fn Plan.add_pause(edit self, reason: Reason, total: Size?) {
  if total is some(bytes) {
    @taken.push(Taken { sample: Sample { ..@now, total: bytes }, reason })
  } else {
    @not_before = @now.time + retry_delay
  }
}

// Whether to sample quickly. Memory often rests on its way up, so this outlasts a climb.
pub fn Plan.is_alert(self) -> Bool { @trend.is_climbing(@now.time, max(@patience(), 50ms)) }

// `left` is the number of pauses that the allowance still has.
pub fn Plan.decide(self, left: Int, levels: Levels) -> Reason? {
  if @now.time < @not_before { return none }
  if @trend.is_climbing(@now.time, @patience()) {
    // The last two pauses are kept for crests.
    is_due = left >= 3 and (@has_climbed_a_rung(left) or @is_about_to_repeat())
    return if is_due { :climb } else { none }
  }

  if @is_new_crest(left) { return :crest }
  if left >= 2 and @needs_typical(levels) { :typical } else { none }
}

fn percent(bytes: Size, share: Int) -> Int { bytes / 100 * share }

fn Plan.best(self) -> Taken? { @taken.max_by(taken => taken.sample.total) }

fn Plan.best_total(self) -> Size { @best()?.sample.total else 0 }

// How long memory has to hold to count as a crest. It doubles with each one that's taken, so that a
// staircase comes to be treated as one long climb.
fn Plan.patience(self) -> Duration {
  crests = @taken.count(taken => taken.reason == :crest)
  trend.least_patience * (1 << min(crests, 6))
}

// With no idea how far a climb will go, a reading is taken each time that memory has doubled, or
// tripled once pauses are scarce.
fn Plan.has_climbed_a_rung(self, left: Int) -> Bool {
  factor = if left >= 4 { 2 } else { 3 }
  @now.total >= max(small_total, @best_total()) * factor
}

// Whether memory is nearly back at the top of a peak that was largely missed.
fn Plan.is_about_to_repeat(self) -> Bool {
  @best_total() < percent(@earlier_top, 80) and @is_nearing(@earlier_top, 90)
}

// Whether the total will be at this share of `top` by the time a pause after the next sample could
// take hold, and is well above the best reading.
fn Plan.is_nearing(self, top: Size, share: Int) -> Bool {
  expected = min(@now.total + 2 * @last_rise, top)
  best = @best_total()
  expected >= percent(top, share) and @now.total - best >= max(least_gain, 3 * (top - expected))
}

// The fewer pauses are left, the more a crest has to beat the best reading by.
table crest_margin_percent(left: Int) -> Int {
  1    => 50
  2    => 25
  3    => 12
  else => 5
}

fn Plan.is_new_crest(self, left: Int) -> Bool {
  // A process that's freeing a large block doesn't stop until it's gone, so a fall is sat out.
  least_hold = if @now.total < small_total { settled_time } else { trend.least_patience }
  if @trend.held_for(@now.time) < least_hold { return false }
  best = @best_total()

  // A reading from the way up was only a precaution, and is replaced at the top for a small gain.
  margin = if @best()?.reason == :climb and left >= 2 { 1 } else { crest_margin_percent(left) }
  @now.total - best >= max(least_gain, percent(best, margin))
}

// The usual level can move as the run goes on, so a typical reading may be taken again, but only
// once the run is four times as old.
fn Plan.needs_typical(self, levels: Levels) -> Bool {
  if @now.total == 0 or @trend.held_for(@now.time) < settled_time { return false }
  last = @taken.last_where(taken => taken.reason == :typical)
  if last is some(earlier) and @now.time < earlier.sample.time * 4 { return false }
  usual = levels.usual()

  // A climb that passed through this level was doing something else.
  has_one = @taken.any(taken => taken.reason != :climb and is_typical(taken.sample.total, usual))
  is_typical(@now.total, usual) and not has_one
}

pub fn is_typical(total: Size, usual: Size) -> Bool {
  (total - usual).abs() <= max(percent(usual, 15), least_gain)
}
