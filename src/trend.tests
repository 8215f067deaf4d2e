import ./fakes { mib }

// Feeds in one total for each millisecond up to `end`.
fn trend_until(end: Int, total_at: fn(Int) -> Int) -> Trend {
  var trend = Trend.new()
  for ms in 0..=end { trend.add(ms * 1ms, Size(total_at(ms))) }
  trend
}

test "a fast climb is over soon after it stops" {
  trend = trend_until(104, ms => min(ms, 100) * mib)
  expect trend.is_climbing(104ms, 5ms)
  expect not trend.is_climbing(105ms, 5ms)
  expect trend.held_for(105ms) == 5ms
}

test "a slow climb goes on between its steps" {
  end = each(5000, 5050, 5100, 5150, 5200)
  expect trend_until(end, ms => 400 * mib + ms * 10_000).is_climbing(end * 1ms, 5ms)
}

test "a jump after a long rest isn't a slow climb" {
  trend = trend_until(9010, ms => if ms < 9000 { min(ms, 40) * mib } else { 60 * mib })
  expect not trend.is_climbing(9010ms, 5ms)
}

test "noise and falls aren't climbs" {
  expect trend_until(100, ms => 40 * mib + ms % 2 * 4096).held_for(100ms) == 100ms
  expect not trend_until(100, ms => (200 - ms) * mib).is_climbing(100ms, 5ms)
}
