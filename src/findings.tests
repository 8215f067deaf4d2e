import ./fakes { id_of, mib }
import ./snapshot { ProcessMemory, Region, Snapshot }

// A capture of processes that have these sizes, in MiB.
fn capture_of(time: Duration, reason: plan.Reason, sizes: [Int]) -> Capture {
  processes = List.filled_by(sizes.size, at => ProcessMemory {
    id: id_of(100 + at),
    name: "job",
    regions: [Region { kind: :heap, resident: Size(sizes[at] * mib) }],
  })

  Capture { time, reason, snapshot: Snapshot { processes, quick_total: Size(sizes.sum() * mib) } }
}

test "two processes that peak in turn aren't added" {
  captures = [capture_of(1s, :crest, [300, 10]), capture_of(2s, :crest, [10, 400])]
  found = find(captures, 400 << 20)
  expect found.highest?.snapshot.total() == 410 * mib and found.missed is none
}

test "what the mark has over the capture is missed" {
  captures = [capture_of(1s, :climb, [300])]
  expect find(captures, 440 << 20).missed == 140 * mib
  expect find(captures, 300 << 20).missed is none
  expect find([], 440 << 20).missed == 440 * mib
}

test "only a capture at rest near the usual level is called typical" {
  passing = capture_of(1s, :climb, [40])
  resting = capture_of(2s, :typical, [44])
  top = capture_of(3s, :crest, [400])
  expect companion([passing, resting, top], top, 40 << 20) == :typical(resting)
  expect companion([passing, top], top, 40 << 20) == :nearest(passing)
  expect companion([passing, resting, top], top, 100 << 20) == :nearest(resting)
  expect companion([passing, top], top, 390 << 20) == :highest_is_typical
  expect companion([top], top, 40 << 20) == :nothing
}
