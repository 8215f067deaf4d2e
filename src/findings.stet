// Picks the moments to show, and works out how much of the peak was missed.
import ./plan
import ./watch { Capture }

pub data Findings {
  highest: read Capture?,
  // By how many bytes the kernel's high-water mark beats the highest capture, if it does.
  missed: Int?,
}

pub fn find(captures: [Capture], kernel_mark: Size) -> Findings {
  // The highest moment is one whole capture, and no other capture is higher.
  claim (result.highest is none) == captures.is_empty()
  claim if result.highest is some(highest) {
    (any capture in captures { identical(capture, highest) })
      and every capture in captures { capture.snapshot.total() <= highest.snapshot.total() }
  }

  // What's shown and what's missed add up to the mark.
  claim if result.missed is some(bytes) {
    bytes > 0 and bytes + (result.highest?.snapshot.total() else 0) == kernel_mark
  }

  // Nobody is told that nothing was missed unless a capture really reached the mark.
  claim if result.missed is none and kernel_mark > 0 {
    any capture in captures { capture.snapshot.total() >= kernel_mark }
  }

  highest: read Capture? = captures.max_by(capture => capture.snapshot.total())
  shortfall = kernel_mark - (highest?.snapshot.total() else 0)
  Findings { highest, missed: if shortfall > 0 { shortfall } else { none } }
}

// What to show beside the highest capture.
pub type Companion =
  | typical(Capture)
  | highest_is_typical
  | nearest(Capture)  // No capture is typical, and this one comes closest.
  | nothing

pub fn companion(captures: [Capture], highest: Capture, usual: Size) -> Companion {
  // It's one whole capture too.
  claim if result is :typical(shown) | :nearest(shown) {
    any capture in captures { identical(capture, shown) }
  }

  others = captures.filter(capture => capture.time != highest.time)
  at_rest = others.filter(capture => capture.reason != :climb and is_typical(capture, usual))
  if at_rest.min_by(capture => distance(capture, usual)) is some(best) { return :typical(best) }
  if is_typical(highest, usual) { return :highest_is_typical }
  best = others.min_by(capture => distance(capture, usual)) else return :nothing
  :nearest(best)
}

fn is_typical(capture: Capture, usual: Size) -> Bool {
  plan.is_typical(capture.snapshot.quick_total, usual)
}

fn distance(capture: Capture, usual: Size) -> Int { (capture.snapshot.quick_total - usual).abs() }
