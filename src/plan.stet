// Decides, at each sample, whether to spend a pause. It only proposes: src/watch keeps the count.
import ./curve { Levels }
import ./forecast { Forecast, Phase }
import ./input { Place }
import ./trend { Trend }

// Programs pass through small totals as they start, so those only count once they have held.
const small_total = 32 << 20
const settled_time = 100ms

// A peak that's known to last is given this long to show that it isn't a spike.
const spike_time = 20ms

// No pause is worth a smaller gain than this.
const least_gain = 512 << 10

// A rise that's more than this many times the last is a jump, as when a fork adds a whole process.
// Only a small share of the total is expected to follow that.
const most_speedup = 4
const jump_percent = 3

// After a pause that gave no reading, the processes get this long to calm down.
const retry_delay = 250ms

pub type Reason =
  | climb    // Memory is still rising, but may be freed without resting at the top.
  | crest    // It has stopped rising, above all earlier readings.
  | typical  // It's resting at its usual level.

pub data Sample { time: Duration, total: Size, place: Place = Place {} }

// A reading is settled if memory went on to hold at its level, and hadn't merely faltered.
data Taken { sample: Sample, reason: Reason, is_settled: Bool = false }

pub type Plan {
  allowance: Size,
  // Dropped if this run turns out to go much higher.
  forecast: Forecast?,
  trend: Trend = Trend.new(),
  now: Sample = Sample { time: 0s, total: 0 },
  // How much the total has just risen in a millisecond.
  rise: Size = 0,
  // How much of that can be expected to go on.
  speed: Size = 0,
  highest_total: Size = 0,
  // The top of the highest peak that's over. A command that works in batches may reach it again.
  earlier_top: Size = 0,
  // When the total was last short of the forecast's plateau.
  below_plateau_at: Duration = 0s,
  taken: List<Taken> = [],
  not_before: Duration = 0s,
}

pub fn Plan.new(allowance: Size, forecast: Forecast?) -> Plan { Plan { allowance, forecast } }

pub fn Plan.add_sample(edit self, sample: Sample) {
  @trend.add(sample.time, sample.total)
  rise = Size(max(sample.total - @now.total, 0) / max((sample.time - @now.time).ms(), 1))
  @speed = Size(min(rise, max(@rise * most_speedup, percent(sample.total, jump_percent))))
  @rise = rise
  @highest_total = max(@highest_total, sample.total)
  if sample.total < percent(@highest_total, 75) { @earlier_top = @highest_total }
  if @forecast is some(expected) and sample.total > expected.ceiling { @forecast = none }
  if sample.total < percent(@forecast?.plateau else 0, 97) { @below_plateau_at = sample.time }
  held = @trend.held_for(sample.time)
  if edit @taken.last() is some(last)
      and held >= max(settled_time, sample.time - last.sample.time) {
    last.is_settled = true
  }

  @now = sample
}

// `total` is the quick total during the pause, or none if the pause gave no reading.
pub fn Plan.add_pause(edit self, reason: Reason, total: Size?) {
  if total is some(bytes) {
    @taken.push(Taken {
      sample: Sample { ..@now, total: bytes },
      reason,
      is_settled: reason == :typical,
    })
  } else {
    @not_before = @now.time + retry_delay
  }
}

// Whether to sample quickly. Memory often rests on its way up, so this outlasts a climb.
pub fn Plan.is_alert(self) -> Bool {
  is_expected =
    @forecast is some(expected) and @phase(expected) == :due and not @has_caught(expected)
  is_expected or @trend.is_climbing(@now.time, max(@patience(), 50ms))
}

// `left` is the number of pauses that the allowance still has.
pub fn Plan.decide(self, left: Int, levels: Levels) -> Reason? {
  // Until its time is past, a known peak that lasts doesn't lose the last pause to a lower moment,
  // unless it has been captured already.
  claim if @forecast is some(known)
      and known.is_exact
      and 1 == left <= @allowance
      and result is not none {
    known.plateau < percent(known.height, 97)
      or @now.time > known.over_by
      or max(@now.total, @best_total()) >= known.height / 100 * 90
  }

  if @now.time < @not_before { return none }
  match @forecast {
    some(expected) if expected.is_exact => @decide_by_height(expected, left, levels)
    some(expected) => @decide_by_place(expected, left, levels)
    none => @decide_blind(left, levels)
  }
}

// For a first run.
fn Plan.decide_blind(self, left: Int, levels: Levels) -> Reason? {
  if @is_climbing() {
    // The last two pauses are kept for crests.
    is_due = left >= 3 and (@has_climbed_a_rung(left) or @is_about_to_repeat())
    return if is_due { :climb } else { none }
  }

  if @is_new_crest(left) { return :crest }
  if left >= 2 and @needs_typical(levels) { :typical } else { none }
}

// For an input of a new size, where the peak's place is known but its height is only estimated.
fn Plan.decide_by_place(self, expected: Forecast, left: Int, levels: Levels) -> Reason? {
  if left >= 3 and @is_closing_in(expected, 90) { return :climb }
  is_waiting = match @phase(expected) {
    :before => true
    :due => max(@now.total, @best_total()) < expected.halfway
    :past => false
  }

  if is_waiting { @decide_spare(left - @reserve(), levels) } else { @decide_blind(left, levels) }
}

// For a run that should go just as an earlier one did.
fn Plan.decide_by_height(self, expected: Forecast, left: Int, levels: Levels) -> Reason? {
  phase = @phase(expected)
  is_captured = @best_total() >= percent(expected.height, 90)

  // The peak comes before a typical moment, if there's only a pause for one of them.
  for_peak = if left == 1 and not is_captured { 1 } else { left - @owed_to_typical(levels) }

  // With pauses to spare, the first is taken early, in case this peak is a little lower.
  share = if for_peak >= 3 { 90 } else { 97 }
  can_risk = for_peak >= 2 or (for_peak == 1 and not @may_be_spike(expected))
  if can_risk and @is_closing_in(expected, share) { return :climb }

  is_at_top = @now.total >= percent(expected.height, if phase == :due { 90 } else { 97 })
  if for_peak >= 1 and is_at_top and @is_resting(trend.least_patience) and @beats_best_by(1) {
    return :crest
  }

  if is_captured { return @decide_spare(left, levels) }

  // A command may come back to a position, so the last pause is kept until the time is past too.
  if phase == :past and (left >= 2 or @now.time > expected.over_by) {
    @decide_blind(left, levels)
  } else {
    @decide_spare(left - @reserve(), levels)
  }
}

// Pauses that the expected peak doesn't need go to a typical moment, and to other crests in case
// the forecast is wrong.
fn Plan.decide_spare(self, spare: Int, levels: Levels) -> Reason? {
  if spare < 1 or @is_climbing() { return none }
  for_crests = spare - @owed_to_typical(levels)
  if for_crests >= 1 and @is_new_crest(for_crests) { return :crest }
  if @needs_typical(levels) { :typical } else { none }
}

// The pauses that are kept for the expected peak.
fn Plan.reserve(self) -> Int { @allowance.ceil_div(2) }

fn Plan.owed_to_typical(self, levels: Levels) -> Int {
  if @allowance >= 2 and not @has_typical(@usual(levels)) { 1 } else { 0 }
}

fn Plan.phase(self, expected: Forecast) -> Phase { expected.phase(@now.place) }

fn Plan.has_caught(self, expected: Forecast) -> Bool {
  @best_total() >= percent(expected.height, 98)
}

// However fast memory climbs, there's no hurry below a level that's known to last.
fn Plan.is_closing_in(self, expected: Forecast, share: Int) -> Bool {
  @is_climbing()
    and not @has_caught(expected)
    and @is_nearing(expected.height, share)
    and @now.total >= percent(expected.plateau, share)
}

// Whether the expected peak lasts, and memory has yet to show that it will.
fn Plan.may_be_spike(self, expected: Forecast) -> Bool {
  expected.plateau >= percent(expected.height, 97) and @now.time - @below_plateau_at < spike_time
}

fn Plan.is_climbing(self) -> Bool { @trend.is_climbing(@now.time, @patience()) }

// A process that's freeing a large block doesn't stop until it's gone, so a fall is sat out too.
fn Plan.is_resting(self, time: Duration) -> Bool {
  not @is_climbing() and @trend.held_for(@now.time) >= time
}

fn Plan.beats_best_by(self, margin: Int) -> Bool {
  @now.total - @best_total() >= max(least_gain, percent(@best_total(), margin))
}

fn percent(bytes: Size, share: Int) -> Int { bytes / 100 * share }

fn Plan.best(self) -> Taken? { @taken.max_by(taken => taken.sample.total) }

fn Plan.best_total(self) -> Size { @best()?.sample.total else 0 }

// How long memory has to hold to count as a crest. It doubles with each one that's taken, so that a
// staircase comes to be treated as one long climb.
fn Plan.patience(self) -> Duration {
  crests = @taken.count(taken => taken.reason == :crest)
  trend.least_patience * (1 << min(crests, 6))
}

// With no idea how far a climb will go, a reading is taken each time that memory has doubled, or
// tripled once pauses are scarce.
fn Plan.has_climbed_a_rung(self, left: Int) -> Bool {
  factor = if left >= 4 { 2 } else { 3 }
  @now.total >= max(small_total, @best_total()) * factor
}

// Whether memory is nearly back at the top of a peak that was largely missed.
fn Plan.is_about_to_repeat(self) -> Bool {
  @best_total() < percent(@earlier_top, 80) and @is_nearing(@earlier_top, 90)
}

// Whether the total will be at this share of `top` by the time a pause after the next sample could
// take hold, and is well above the best reading.
fn Plan.is_nearing(self, top: Size, share: Int) -> Bool {
  expected = min(@now.total + 2 * @speed, top)
  best = @best_total()
  expected >= percent(top, share) and @now.total - best >= max(least_gain, 3 * (top - expected))
}

// The fewer pauses are left, the more a crest has to beat the best reading by.
table crest_margin_percent(left: Int) -> Int {
  1    => 50
  2    => 25
  3    => 12
  else => 5
}

fn Plan.is_new_crest(self, left: Int) -> Bool {
  least_hold = if @now.total < small_total { settled_time } else { trend.least_patience }

  // A reading from the way up was only a precaution, and is replaced at the top for a small gain.
  margin = if @best()?.reason == :climb and left >= 2 { 1 } else { crest_margin_percent(left) }
  @is_resting(least_hold) and @beats_best_by(margin)
}

// The usual level can move as the run goes on, so a typical reading may be taken again, but only
// once the run is four times as old.
fn Plan.needs_typical(self, levels: Levels) -> Bool {
  if @now.total == 0 or not @is_resting(settled_time) { return false }
  last = @taken.last_where(taken => taken.reason == :typical)
  if last is some(earlier) and @now.time < earlier.sample.time * 4 { return false }
  usual = @usual(levels)
  is_typical(@now.total, usual) and not @has_typical(usual)
}

// An earlier run knows the usual level of the whole, and this one only of the part so far.
fn Plan.usual(self, levels: Levels) -> Size {
  if @forecast is some(expected) and expected.is_exact { expected.usual } else { levels.usual() }
}

// A climb that passed through the usual level, or faltered near it, was doing something else.
fn Plan.has_typical(self, usual: Size) -> Bool {
  @taken.any(
    taken => taken.reason != :climb and taken.is_settled and is_typical(taken.sample.total, usual)
  )
}

pub fn is_typical(total: Size, usual: Size) -> Bool {
  (total - usual).abs() <= max(percent(usual, 15), least_gain)
}
