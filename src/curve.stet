// A run's memory over time, in a space that doesn't grow with the run.
import ./input { Place }

const max_points = 256

pub data Point { time: Duration, bytes: Size, place: Place = Place {} }

// Time is cut into slices, and the highest point of each is kept, so that no peak is smoothed away.
pub type Curve { pub readonly points: List<Point> = [], slice: Duration = 1ms }

pub fn Curve.new() -> Curve { Curve {} }

// Points come in order of time.
pub fn Curve.add(edit self, point: Point) {
  keep_highest(edit @points, point, @slice)
  while @points.size > max_points {
    @slice *= 2
    for earlier in replace(edit @points, []) { keep_highest(edit @points, earlier, @slice) }
  }
}

fn keep_highest(edit points: List<Point>, point: Point, slice: Duration) {
  if edit points.last() is some(last) and last.time / slice == point.time / slice {
    if point.bytes > last.bytes { last = point }
  } else {
    points.push(point)
  }
}

// Long enough to wait for, and short enough for the samples to show of a peak that holds for 100
// ms.
const lasting_time = 50ms

// The highest level that the total has stayed at or above for `lasting_time`. A long run's curve
// can't tell that, since its slices are longer.
pub type Plateau { pub readonly level: Size = 0, recent: List<Point> = [] }

pub fn Plateau.new() -> Plateau { Plateau {} }

// Points come in order of time.
pub fn Plateau.add(edit self, point: Point) {
  @recent.push(point)
  start = @recent.find_last_where(earlier => point.time - earlier.time >= lasting_time) else return
  @recent.remove_range(0, start)
  if @recent.min_by(earlier => earlier.bytes) is some(lowest) { @level = max(@level, lowest.bytes) }
}

// How long the total has spent at each level.
pub type Levels { times: Map<Size, Duration> = Map(), whole: Duration = 0s }

pub fn Levels.new() -> Levels { Levels {} }

pub fn Levels.add(edit self, total: Size, time: Duration) {
  @times.get_or_insert(rounded(total), 0s) += time
  @whole += time
}

// Rounds down by less than 1%, so that there are few levels.
fn rounded(total: Size) -> Size {
  var unit = 1
  while total / unit >= 256 { unit *= 2 }
  Size(total / unit * unit)
}

// The median by time. One by samples would lean toward the climbs, which are sampled faster.
pub fn Levels.usual(self) -> Size {
  var below = 0s
  for level in @times.keys().sorted() {
    below += @times[level]
    if below * 2 >= @whole { return level }
  }

  0
}
