// Draws a curve with block characters.
import ./curve { Point }

const columns = 60
const rows = 5
const eighths: [Str] = [" ", "▁", "▂", "▃", "▄", "▅", "▆", "▇", "█"]

pub type Chart { pub readonly top: Size, length: Duration, heights: List<Size> }

// Each column shows the highest point in its part of the run.
pub fn Chart.new(points: [Point], length: Duration) -> Chart {
  var highest = List<Size?>.filled(columns, none)
  for point in points {
    edit column = highest[column_at(point.time, length)]
    column = max(column else 0, point.bytes)
  }

  // A column that falls between two points carries on from the one before.
  var heights = List<Size>()
  for column in highest { heights.push(column else (heights.last() else 0)) }
  Chart { top: heights.max() else 0, length, heights }
}

fn column_at(time: Duration, length: Duration) -> Int {
  min(time * columns / max(length, 1us), columns - 1)
}

// The lines of the picture, from the top down.
pub fn Chart.lines(self) -> List<Text> {
  List.filled_by(rows, from_top => {
    below = (rows - 1 - from_top) * 8
    @heights
      .map(height => {
        filled = (height * rows * 8).ceil_div(max(@top, 1))
        copy eighths[(filled - below).clamp(0, 8)]
      })
      .join("")
  })
}

// The time axis, with a symbol at each of these times. A later symbol covers an earlier one.
pub fn Chart.axis(self, symbols: [(Duration, Str)]) -> Text {
  var cells = List<Text>.filled(columns, "─")
  for (time, symbol) in symbols { cells[column_at(time, @length)] = symbol }
  cells.join("")
}

test "one high point stands out, where it happened" {
  points = [
    Point { time: 0s, bytes: 10 },
    Point { time: 30s, bytes: 100 },
    Point { time: 30.1s, bytes: 10 },
    Point { time: 31s, bytes: 10 },
  ]

  chart = Chart.new(points, 60s)
  expect chart.lines()[0].trim_end() == " ".repeat(30) + "█"
  expect chart.lines()[4] == "▄".repeat(30) + "█" + "▄".repeat(29)
  expect chart.axis([(30s, "+"), (30s, "H"), (60s, "+")])
    == "─".repeat(30) + "H" + "─".repeat(28) + "+"
}

expect Chart.new([], 0s).lines().all(line => line.is_blank())
