import ./fakes { capture_of, mib }

test "two processes that peak in turn aren't added" {
  captures = [capture_of(1s, [300, 10], :crest), capture_of(2s, [10, 400], :crest)]
  found = find(captures, 400 << 20)
  expect found.highest?.snapshot.total() == 410 * mib and found.missed is none
}

test "what the mark has over the capture is missed" {
  captures = [capture_of(1s, [300], :climb)]
  expect find(captures, 440 << 20).missed == 140 * mib
  expect find(captures, 300 << 20).missed is none
  expect find([], 440 << 20).missed == 440 * mib
}

test "only a capture at rest near the usual level is called typical" {
  passing = capture_of(1s, [40], :climb)
  resting = capture_of(2s, [44], :typical)
  top = capture_of(3s, [400], :crest)
  expect companion([passing, resting, top], top, 40 << 20) == :typical(resting)
  expect companion([passing, top], top, 40 << 20) == :nearest(passing)
  expect companion([passing, resting, top], top, 100 << 20) == :nearest(resting)
  expect companion([passing, top], top, 390 << 20) == :highest_is_typical
  expect companion([top], top, 40 << 20) == :nothing
}
