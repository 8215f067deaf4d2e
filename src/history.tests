import system { FakeDisk }
import tasks

with Fs, Disk, FileInfo, FileControl = FakeDisk.new()

fn run_of(input_size: Size, top: Size) -> EarlierRun {
  point = Point { time: 2s, bytes: top, place: Place { position: 600, dwell: 35ms } }
  EarlierRun { count: :once, input_size, usual: 40, plateau: 200, curve: [point] }
}

test "a run is read back, and replaces the one with the same input" {
  expect load("runs").is_empty()
  for run in [run_of(1, 300), run_of(2, 600), run_of(1, 440)] { add("runs", run) }
  expect load("runs") == [run_of(2, 600), run_of(1, 440)]
}

test "a run that was saved with no plateau or count is still read, as a resident one" {
  point = `{"time_ms":2000,"bytes":440,"position":600,"dwell_ms":35}`
  io.save("runs", `{"runs":[{"input_bytes":1,"usual_bytes":40,"curve":[` + point + "]}]}")
  expect load("runs") == [EarlierRun { ..run_of(1, 440), count: :resident, plateau: 0 }]
}

test "the oldest runs are dropped" {
  for size in 0..20 { add("runs", run_of(Size(size), 440)) }
  expect load("runs").map(run => run.input_size) == [12, 13, 14, 15, 16, 17, 18, 19]
}

type Saves = List<(Count, u8)> where it.size <= 40

test "each count keeps the latest runs of its own 8 sizes" (saves: Saves) {
  runs = List.filled_by(saves.size, at => {
    EarlierRun { ..run_of(saves[at].1 % 12, Size(at)), count: saves[at].0 }
  })

  for run in runs { add("runs", run) }
  for count in Count.all {
    var latest = List<EarlierRun>()
    for _, run in reverse runs {
      is_replaced = latest.any(later => later.input_size == run.input_size)
      if run.count == count and not is_replaced and latest.size < 8 { latest.insert(0, run) }
    }

    expect load("runs").filter(run => run.count == count) == latest
  }
}

test "runs that end together are all kept" {
  simulate(only: [], () => tasks.each_index(3, size => add("runs", run_of(Size(size), 440))))
  expect load("runs").map(run => run.input_size).sorted() == [0, 1, 2]
}

test "a file that isn't a history is left alone" {
  io.save("runs", "elevations")
  expect load("runs") fails Damaged { .. }
  expect add("runs", run_of(1, 440)) fails Damaged { .. }
  expect io.read_text("runs") == "elevations"
}

test "a failed run is kept only if it got about as high as expected" {
  expected = forecast.predict([run_of(1, 440)], :once, 1)
  expect not is_worth_keeping(run_of(1, 50), false, expected)
  expect is_worth_keeping(run_of(1, 900), false, expected)
  expect is_worth_keeping(run_of(1, 50), true, expected)
  expect is_worth_keeping(run_of(1, 50), false, none)
}

test "the same job on another input shares its history" {
  north = job_key("/quarry", ["convert", "north.dem", "--out=maps/north.tif"], "north.dem")
  expect job_key("/quarry", ["convert", "in/south.dem", "--out=maps/south.tif"], "in/south.dem")
    == north
  expect job_key("/quarry", ["convert", "north.dem", "--fine"], "north.dem") != north
  expect job_key("/pit", ["convert", "north.dem", "--out=maps/north.tif"], "north.dem") != north
  expect job_key("", ["a", "b"], none) != job_key("", ["a b"], none)
}
