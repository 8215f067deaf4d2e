// Predicts from earlier runs how high this one's peak will be, and where in its work.
import ./curve { Point }
import ./input { Place }
import ./snapshot { Count }

// Allows for positions that were sampled at different points, in thousandths of the input.
const position_slack = 20

pub data EarlierRun {
  count: Count,
  input_size: Size,
  usual: Size,
  plateau: Size = 0,
  curve: List<Point>,
}

pub fn EarlierRun.height(self) -> Size { @curve.map(point => point.bytes).max() else 0 }

pub data Forecast {
  // True if the earlier run's input had this one's size. Otherwise `height` is only an estimate.
  is_exact: Bool,
  height: Size,
  // A run that goes above this is unlike the earlier one, and the forecast no longer applies.
  ceiling: Size,
  // Halfway from the usual level up to the lowest that the peak is likely to be.
  halfway: Size,
  usual: Size,
  // The highest level that lasted long enough to wait for, or 0 if that isn't known.
  plateau: Size = 0,
  // The peak is expected between these two places.
  from: Place,
  to: Place,
  // A run that goes as the earlier one did has had its peak by then, wherever it has been.
  over_by: Duration = 0s,
}

pub type Phase = before | due | past

// `runs` is oldest first.
pub fn predict(runs: [EarlierRun], count: Count, input_size: Size) -> Forecast? {
  // A forecast comes from one earlier run, which had the same count.
  claim if result is not none {
    any earlier in runs {
      earlier.count == count and result == forecast_from(earlier, input_size)
    }
  }

  // Positions and sizes only carry over between runs that both have an input, or both have none.
  claim if result is not none {
    any earlier in runs { (earlier.input_size == 0) == (input_size == 0) }
  }

  // It's the run whose input is nearest in size, and of those the latest.
  alike = runs.filter(
    earlier => earlier.count == count and (earlier.input_size == 0) == (input_size == 0)
  )
  newest_first = alike.reversed()
  run = try newest_first.min_by(earlier => (earlier.input_size - input_size).abs())
  forecast_from(run, input_size)
}

fn forecast_from(run: EarlierRun, input_size: Size) -> Forecast? {
  top = run.height()
  if top == 0 { return none }

  // What the peak adds to the usual level is taken to grow with the input, and so is the time.
  is_exact = (run.input_size - input_size).abs() <= input_size / 100
  scale = if is_exact { 1.0 } else { F64(input_size) / F64(run.input_size) }
  base = min(run.usual, top - top / 10)
  height = Size((F64(base) + F64(top - base) * scale).to_int_clamped(0, Size.largest()))
  (from, to) = peak_stretch(run.curve, base, top)
  top_time = run.curve.max_by(point => point.bytes)?.time else panic("the top is on the curve")
  Forecast {
    is_exact,
    height: if is_exact { top } else { height },
    ceiling: Size(min(max(top, height) / 10 * 11, Size.largest())),
    halfway: Size((base + min(top, height)) / 2),
    usual: run.usual,
    plateau: if is_exact { run.plateau } else { 0 },
    // Speed varies from run to run, so the stretch is widened.
    from: Place { ..from, dwell: scaled(from.dwell, min(scale, 1.0) * 0.7) - 100ms },
    to: Place { ..to, dwell: scaled(to.dwell, max(scale, 1.0) * 2.0) + 1s },
    over_by: scaled(top_time, 1.25) + 250ms,
  }
}

fn scaled(time: Duration, factor: F64) -> Duration {
  Duration.from_ms((F64(time.ms()) * factor).to_int_clamped(0, Int.max_value()))
}

// From the foot of the first climb that gets near the top, to the last point that's near it.
fn peak_stretch(curve: [Point], base: Int, top: Size) -> (Place, Place) {
  near_top = top - (top - base) / 10
  first = curve.find_where(point => point.bytes >= near_top) else panic("the top is on the curve")
  last = curve.find_last_where(point => point.bytes >= near_top) else first
  foot = curve[..first].find_last_where(point => point.bytes <= base + (top - base) / 4)
  places = curve[(foot else 0)..=last].map(point => point.place)

  // The ends aren't simply the first and last place, since a command can go back in its input.
  positions = places.map(place => place.position)
  lowest = positions.min() else 0
  at_start = places.filter(place => place.position <= lowest + position_slack)
  from = Place { position: lowest, dwell: at_start.map(place => place.dwell).min() else 0s }
  to = Place {
    position: positions.max() else 0,
    dwell: places.map(place => place.dwell).max() else 0s,
  }

  (from, to)
}

pub fn Forecast.phase(self, place: Place) -> Phase {
  if place.position < @from.position - position_slack { return :before }
  if place.position > @to.position + position_slack { return :past }
  if place.position <= @from.position + position_slack and place.dwell < @from.dwell {
    return :before
  }

  if place.position >= @to.position - position_slack and place.dwell > @to.dwell { return :past }
  :due
}
