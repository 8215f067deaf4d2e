// These play made-up memory curves to the plan, and see how near to the top its readings get.
const mib = 1 << 20

// Memory goes in a straight line to each of these totals, in MiB, in so many milliseconds.
type Course = List<(Int, Int)>

fn total_at(course: Course, time: Duration) -> Size? {
  var from = 0, rest = time
  for (ms, to) in course {
    if rest < ms * 1ms {
      return Size(from * mib + (to - from) * mib * rest.micros() / (ms * 1000))
    }

    rest -= ms * 1ms
    from = to
  }

  none
}

data Played { readings: List<Size>, samples: Int, percent_caught: Int }

fn play(course: Course, allowance: Int) -> Played {
  var plan = Plan.new(), levels = Levels.new(), readings = List<Size>()
  var time = 0s, interval = 0s, samples = 0
  while total_at(course, time) is some(total) {
    samples += 1
    levels.add(total, interval)
    plan.add_sample(Sample { time, total })
    if readings.size < allowance
        and plan.decide(allowance - readings.size, levels) is some(reason) {
      readings.push(total)
      plan.add_pause(reason, total)
    }

    interval = if plan.is_alert() { 1ms } else { 10ms }
    time += interval
  }

  top = (course.map(((_, to)) => to).max() else 0) * mib
  Played { samples, percent_caught: ((readings.max() else 0) * 100 + top / 2) / top, readings }
}

fn repeated(count: Int, part: fn(Int) -> Course) -> Course {
  List.filled_by(count, part).flat_map(steps => copy steps)
}

const start: Course = [(20, 8), (30, 8), (40, 40), (2000, 40)]
const finish: Course = [(20, 40), (2000, 40)]
const one_second_peak: Course = start + [(300, 440), (1000, 440)] + finish
const sharp_peak: Course = start + [(300, 440)] + finish

test "a peak that lasts a second is caught on the first run, beside a typical moment" {
  played = play(one_second_peak, each(2..=12))
  expect played.percent_caught == 100
  expect played.readings.any(total => is_typical(total, 40 << 20))
}

test "sampling is quick only around the climbs" {
  // The run takes 5.4 s, of which about half a second is in or just after a climb.
  expect 900 < play(one_second_peak, 10).samples < 1100
}

test "a later and higher peak is caught too" {
  course = start + [(200, 300), (500, 300)] + finish + [(300, 400), (500, 400)] + finish
  expect play(course, 10).percent_caught == 100
}

test "half of a peak that never rests is caught" {
  expect play(sharp_peak, 10).percent_caught >= 50
}

test "a peak that never rests is caught near its top when it comes again" {
  course = start + repeated(3, _ => [(300, 440), (20, 40), (200, 40)])
  expect play(course, 10).percent_caught >= 88
}

test "no pause is spent on the way down" {
  expect play(sharp_peak, 10).readings.is_sorted()
  expect play(sharp_peak, 2).readings == [40 << 20]
}

test "a long staircase doesn't use up the pauses at its foot" {
  course = start + repeated(60, step => [(5, 50 + step * 10), (30, 50 + step * 10)]) + [(1000, 640)]
  expect play(course, 10).percent_caught == 100
}

test "nor does a slow leak" {
  expect play(start + [(60_000, 1000), (2000, 1000)], 10).percent_caught == 100
}

test "a small flat command is paused once" {
  expect play([(10, 6), (5000, 6)], 10).readings == [6 << 20]
}

test "a typical reading follows the usual level down" {
  played = play([(200, 400), (500, 400), (20, 60), (5000, 60)], 10)
  expect played.percent_caught == 100 and played.readings.last() == 60 << 20
}

test "a pause that gave no reading isn't tried again at once" {
  var plan = Plan.new()
  plan.add_sample(Sample { time: 0s, total: 100 << 20 })
  plan.add_sample(Sample { time: 1s, total: 100 << 20 })
  expect plan.decide(5, Levels.new()) == :crest
  plan.add_pause(:crest, none)
  expect plan.decide(4, Levels.new()) is none
  plan.add_sample(Sample { time: 2s, total: 100 << 20 })
  expect plan.decide(4, Levels.new()) == :crest
}
