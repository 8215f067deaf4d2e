import ./input { Position }

fn at(position: Position, dwell: Duration) -> Place { Place { position, dwell } }

fn run_with(input_size: Size, points: [(Place, Size)]) -> EarlierRun {
  curve = points.map(((place, bytes)) => Point { time: 0s, bytes, place })
  EarlierRun { count: :once, input_size, usual: 40, curve }
}

fn peak_at_60_percent(input_size: Size, top: Size) -> EarlierRun {
  run_with(input_size, [(at(0, 0s), 40), (at(590, 0s), 40), (at(600, 1s), top), (at(700, 0s), 40)])
}

test "a peak is expected at its position in the input, however long that takes" {
  expected = predict([peak_at_60_percent(1000, 440)], :once, 1000) else panic("there's a run")
  expect expected.is_exact and expected.height == 440
  expect expected.phase(at(300, 1h)) == :before
  expect expected.phase(at(590, 0s)) == :due and expected.phase(at(600, 2s)) == :due
  expect expected.phase(at(600, 4s)) == :past and expected.phase(at(700, 0s)) == :past
}

test "a peak after the input has been read, or with no input, is expected by time" {
  position: Position = each(0, 1000)
  run = run_with(0, [(at(position, 10s), 40), (at(position, 11s), 440), (at(position, 12s), 40)])
  expected = predict([run], :once, 0) else panic("there's a run")
  expect [5s, 8s, 20s, 30s].map(dwell => expected.phase(at(position, dwell)))
    == [Phase.before, :due, :due, :past]
}

test "the latest run with the nearest input is used, and scaled to this one" {
  runs = [
    peak_at_60_percent(1000, 900),
    peak_at_60_percent(1000, 440),
    peak_at_60_percent(9000, 5000),
  ]
  expect predict(runs, :once, 1005)?.height == 440
  expect predict(runs, :once, 2000)?.height == 840 and predict(runs, :once, 2000)?.is_exact == false
  expect predict([], :once, 1000) is none
}

test "whatever the history holds, its own top is due" (
  points: List<(Position, u32, Size)>,
  usual: Size,
  sizes: (Size, Size),
) {
  curve = points.map(((position, ms, bytes)) => Point {
    time: 0s,
    bytes,
    place: at(position, Int(ms) * 1ms),
  })

  run = EarlierRun { count: :once, input_size: sizes.0, usual, curve }
  _ = predict([run], :once, sizes.1)
  expected = predict([run], :once, sizes.0) else return
  top = run.curve.max_by(point => point.bytes) else panic("there's a forecast")
  expect expected.height == top.bytes and expected.phase(top.place) == :due
}

test "a command that comes back to a position is still due there" {
  run = run_with(0, [(at(0, 5s), 40), (at(0, 0s), 440)])
  expect predict([run], :once, 0)?.phase(at(0, 0s)) == :due
}

test "a run with no input isn't scaled up as if its input had been one byte" {
  expect predict([peak_at_60_percent(0, 440)], :once, 1_000_000) is none
}

type Sizes = List<u16> where it.size <= 4

test "runs with an input and runs with none have no bearing on each other" (
  sizes: Sizes,
  size: u16,
) {
  with_input = sizes.map(each => peak_at_60_percent(Size(Int(each) + 1), Size(Int(each) + 100)))
  without = [peak_at_60_percent(0, 440)]
  all = each(with_input + without, without + with_input)
  expect predict(all, :once, 0) == predict(without, :once, 0)
  expect predict(all, :once, Size(Int(size) + 1)) == predict(with_input, :once, Size(Int(size) + 1))
}

test "a run of the other count has no bearing, however near its input is" {
  once = peak_at_60_percent(9000, 440)
  resident = EarlierRun { ..peak_at_60_percent(1000, 2700), count: :resident }
  both = each([once, resident], [resident, once])
  expect predict(both, :once, 1000) == predict([once], :once, 1000)
  expect predict(both, :resident, 9000) == predict([resident], :resident, 9000)
  expect predict([once], :resident, 9000) is none and predict([resident], :once, 1000) is none
}
