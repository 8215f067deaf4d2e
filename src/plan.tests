// These play made-up memory curves to the plan, and see how near to the top its readings get.
import ./curve { Curve, Plateau, Point }
import ./fakes { mib }
import ./forecast { EarlierRun }
import ./input { Position }

// Memory goes in a straight line to each of these totals, in MiB, in so many milliseconds.
type Course = List<(Int, Int)>

fn total_at(course: Course, time: Duration) -> Size? {
  var from = 0, rest = time
  for (ms, to) in course {
    if rest < ms * 1ms {
      return Size(from * mib + (to - from) * mib * rest.micros() / (ms * 1000))
    }

    rest -= ms * 1ms
    from = to
  }

  none
}

data Played { readings: List<Size>, samples: Int, percent_caught: Int, run: EarlierRun }

// If there's an input, it's read at an even pace, so many times over. A pause takes hold after
// `lag`.
fn play(
  course: Course,
  allowance: Size,
  earlier: [EarlierRun] = [],
  input_size: Size = 0,
  passes: Int = 1,
  lag: Duration = 0s,
) -> Played {
  var plan = Plan.new(allowance, forecast.predict(earlier, :once, input_size))
  var levels = Levels.new(), drawn = Curve.new(), plateau = Plateau.new(), readings = List<Size>()
  var time = 0s, interval = 0s, samples = 0
  length = course.sum(((ms, _)) => ms) * 1ms
  while total_at(course, time) is some(total) {
    place = if input_size == 0 {
      Place { dwell: time }
    } else {
      Place { position: Position(time * 1000 * passes / length % 1000) }
    }

    samples += 1
    levels.add(total, interval)
    drawn.add(Point { time, bytes: total, place })
    plateau.add(Point { time, bytes: total })
    plan.add_sample(Sample { time, total, place })
    left = allowance - readings.size
    if left > 0 and plan.decide(left, levels) is some(reason) {
      reading = total_at(course, time + lag) else 0
      readings.push(reading)
      plan.add_pause(reason, reading)
    }

    interval = if plan.is_alert() { 1ms } else { 10ms }
    time += interval
  }

  top = (course.map(((_, to)) => to).max() else 0) * mib
  percent_caught = ((readings.max() else 0) * 100 + top / 2) / top
  run = EarlierRun {
    count: :once,
    input_size,
    usual: levels.usual(),
    plateau: plateau.level,
    curve: drawn.points,
  }

  Played { readings, samples, percent_caught, run }
}

fn repeated(count: Int, part: fn(Int) -> Course) -> Course {
  List.filled_by(count, part).flat_map(steps => copy steps)
}

const start: Course = [(20, 8), (30, 8), (40, 40), (2000, 40)]
const finish: Course = [(20, 40), (2000, 40)]
const one_second_peak: Course = start + [(300, 440), (1000, 440)] + finish
const sharp_peak: Course = start + [(300, 440)] + finish

test "a peak that lasts a second is caught on the first run, beside a typical moment" {
  played = play(one_second_peak, Size(each(2..=12)))
  expect played.percent_caught == 100
  expect played.readings.any(total => is_typical(total, 40 << 20))
}

test "sampling is quick only around the climbs" {
  // The run takes 5.4 s, of which about half a second is in or just after a climb.
  expect 900 < play(one_second_peak, 10).samples < 1100
}

test "a later and higher peak is caught too" {
  course = start + [(200, 300), (500, 300)] + finish + [(300, 400), (500, 400)] + finish
  expect play(course, 10).percent_caught == 100
}

test "half of a peak that never rests is caught" {
  expect play(sharp_peak, 10).percent_caught >= 50
}

test "a peak that never rests is caught near its top when it comes again" {
  course = start + repeated(3, _ => [(300, 440), (20, 40), (200, 40)])
  expect play(course, 10).percent_caught >= 88
}

test "no pause is spent on the way down" {
  expect play(sharp_peak, 10).readings.is_sorted()
  expect play(sharp_peak, 2).readings == [40 << 20]
}

test "a long staircase doesn't use up the pauses at its foot" {
  course = start + repeated(60, step => [(5, 50 + step * 10), (30, 50 + step * 10)]) + [(1000, 640)]
  expect play(course, 10).percent_caught == 100
}

test "nor does a slow leak" {
  expect play(start + [(60_000, 1000), (2000, 1000)], 10).percent_caught == 100
}

test "a small flat command is paused once" {
  expect play([(10, 6), (5000, 6)], 10).readings == [6 << 20]
}

test "a typical reading follows the usual level down" {
  played = play([(200, 400), (500, 400), (20, 60), (5000, 60)], 10)
  expect played.percent_caught == 100 and played.readings.last() == 60 << 20
}

test "a falter just below the usual level isn't the typical moment" {
  expect play([(40, 51), (20, 51), (2, 53), (3000, 53)], 10).readings.last() == 53 << 20
}

test "a pause that gave no reading isn't tried again at once" {
  var plan = Plan.new(5, none)
  plan.add_sample(Sample { time: 0s, total: 100 << 20 })
  plan.add_sample(Sample { time: 1s, total: 100 << 20 })
  expect plan.decide(5, Levels.new()) == :crest
  plan.add_pause(:crest, none)
  expect plan.decide(4, Levels.new()) is none
  plan.add_sample(Sample { time: 2s, total: 100 << 20 })
  expect plan.decide(4, Levels.new()) == :crest
}

// Three lesser peaks, each higher than the last, and then the real one.
fn decoys_then(top: Int, scale: Int) -> Course {
  lesser = repeated(3, at => {
    height = (80 << at) * scale
    [(100 * scale, height), (200 * scale, height), (20, 40), (1000 * scale, 40)]
  })

  start + lesser + [(300 * scale, top), (200 * scale, top)] + finish
}

test "a later run catches a peak that never rests, with even one pause" {
  allowance = Size(each(1..=10))
  played = play(sharp_peak, allowance, [play(sharp_peak, 0).run])
  expect played.percent_caught >= 96
  expect played.readings.any(total => is_typical(total, 40 << 20)) == (allowance >= 2)
}

// How long memory takes to get to its next total. A fork adds its parent's all at once.
table Pace | ms: Int {
  jump     | 0
  blink    | 1
  burst    | 3
  quick    | 30
  steady   | 300
}

// Each stage goes to so many 256ths of the peak, and stays there for a while.
data Stage { pace: Pace, share: u8, stay: Pace }
type Stages = List<Stage> where it.size <= 6

fn course_of(stages: [Stage], top: Int) -> Course {
  stages.flat_map(stage => {
    total = top * stage.share / 256
    steps: Course = [(stage.pace.ms, total), (stage.stay.ms, total)]
    steps
  })
}

test "whatever surrounds a known peak that holds for 100 ms, one pause captures 90% of it" (
  before: Stages,
  climb: Pace,
  after: Stages,
) {
  top = each(100, 4000)
  course = course_of(before, top) + [(climb.ms, top), (100, top)] + course_of(after, top)
  (input_size, passes): (Size, Int) = each((0, 1), (1000, 1), (1000, 3))
  earlier = play(course, 0, [], input_size, passes).run
  expect play(course, Size(each(1, 2, 3)), [earlier], input_size, passes).percent_caught >= 90
}

test "a long run knows as well that its peak holds" {
  forks = repeated(3, at => [(0, 200 + 100 * at), (1, 200 + 100 * at)])
  course = start + [(600_000, 100)] + forks + [(60, 550), (100, 550)] + finish
  expect play(course, 1, [play(course, 0).run]).percent_caught >= 90
}

test "the last pause isn't risked on a spike when a peak as high is known to hold" {
  course = start + [(100, each(425..=440)), (0, 40), (200, 40), (100, 440), (100, 440)] + finish
  expect play(course, 1, [play(course, 0).run], lag: 2ms).percent_caught >= 90
}

test "a jump isn't taken for the speed of a climb, even to a peak that never rests" {
  course = start + [(0, each(100, 200, 300)), (each(20, 70), 440)] + finish
  expect play(course, 1, [play(course, 0).run]).percent_caught >= 90
}

test "a later run saves its pauses for the peak that the first had none left for" {
  course = decoys_then(440, 1)
  first = play(course, 2)
  expect first.percent_caught < 25
  expect play(course, 2, [first.run]).percent_caught >= 96
}

test "on an input of another size, the position says when to spend them" {
  small = decoys_then(440, 1)
  large = decoys_then(each(700, 1000, 2000), 2)
  expect play(large, 2, input_size: 2000).percent_caught < 25
  expect play(large, 2, [play(small, 0, input_size: 1000).run], 2000).percent_caught == 100
}

test "the rest just before an expected peak doesn't get its pause" {
  earlier = play(one_second_peak, 0, input_size: 1000).run
  expect play(one_second_peak, 1, [earlier], each(300, 3000)).percent_caught == 100
}

test "a pause is kept for a typical moment that comes after the peak" {
  course: Course = [(300, 440)] + finish
  played = play(course, Size(each(2..=5)), [play(course, 0).run])
  expect played.percent_caught >= 96 and played.readings.last() == 40 << 20
}

test "a forecast that's too high, too low or early doesn't lose the peak" {
  stale = start + [(300, each(100, 400, 480, 2000)), (100, 40), (3000, 40)]
  course = start + [(each(1, 8000), 40), (300, 440), (1000, 440)] + finish
  expect play(course, 10, [play(stale, 0).run]).percent_caught == 100
}

test "if the peak doesn't come, the last pause is still spent once its place and time are past" {
  lower = start + [(300, 200), (1000, 200)] + finish
  expect play(lower, 1, [play(one_second_peak, 0, input_size: 1000).run], 1000).readings
    == [40 << 20]
}

test "sampling speeds up ahead of an expected peak" {
  var plan = Plan.new(1, forecast.predict([play(sharp_peak, 0).run], :once, 0))
  for (time, is_alert) in [(10ms, true), (500ms, false), (1900ms, true), (9s, false)] {
    plan.add_sample(Sample { time, total: 40 << 20, place: Place { dwell: time } })
    expect plan.is_alert() == is_alert
  }
}

test "a sample that comes late doesn't make a climb look faster" {
  var plan = Plan.new(1, forecast.predict([play(sharp_peak, 0).run], :once, 0))
  plan.add_sample(Sample { time: 2100ms, total: 200 << 20 })
  plan.add_sample(Sample { time: 2200ms, total: 350 << 20 })
  expect plan.decide(1, Levels.new()) is none
}
