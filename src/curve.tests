test "a long curve stays small, in order, and keeps its peak" (noise: List<u16>, peak_at: u16) {
  var curve = Curve.new()
  for step in 0..3000 {
    usual = if noise.is_empty() { 0 } else { Size(noise[step % noise.size]) }
    curve.add(Point {
      time: step * 7ms,
      bytes: if step == peak_at % 3000 { 1 << 30 } else { usual },
    })
  }

  expect max_points / 2 <= curve.points.size <= max_points
  expect curve.points.map(point => point.time).is_sorted()
  expect curve.points.has(Point { time: Int(peak_at % 3000) * 7ms, bytes: 1 << 30 })
}

test "the usual level goes by time, and not by the number of samples" {
  var levels = Levels.new()
  expect levels.usual() == 0
  levels.add(40 << 20, 2s)
  for _ in 0..1000 { levels.add(400 << 20, 1ms) }
  levels.add(1 << 20, 500ms)
  expect levels.usual() == 40 << 20
}

test "a level is within 1% of its total" (total: Size) {
  expect 0 <= (total - rounded(total)) * 100 <= total
}

test "the plateau is the highest level that any 50 ms stayed at or above" (totals: List<u8>) {
  var plateau = Plateau.new(), expected = 0
  for at, total in totals {
    plateau.add(Point { time: at * 10ms, bytes: total })
    if at >= 5 {
      expected = max(expected, Int(totals[at - 5..=at].min() else 0))
    }

    expect plateau.level == expected and plateau.recent.size <= 6
  }
}
