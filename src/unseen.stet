// Finds growth that the processes' own counters leave in doubt, from those of the whole machine.
//
// The machine counts each page once, but has other programs' pages too. They can't take a page
// without a fault, so all that their faults could have added is taken off, and what's left is the
// command's. On a busy machine that may be less than it really added, which the next reading puts
// right.
import ./ledger { Balance, Doubt }
import ./procfs { MachineUsage }

// The machine's counters lag by some pages for each processor, so they wobble. Each wobble would be
// found anew if a fall this small weren't ignored.
const wobble = 8 << 20

// A fault on a file maps its neighbors too.
const pages_per_file_fault = 16

// One kind of memory. Its surplus is what the machine has of it, less what the ledger has credited
// and what other programs' faults could have added. Only the changes in that mean anything.
pub type Growth {
  // What the command is known to have added since the last reading.
  pub readonly found: Int = 0,
  // The surplus above which there's more to find, if that's known.
  mark: Int? = none,
}

// `surplus` is from just before and just after the command's own counters were read.
fn Growth.follow(edit self, doubt: Doubt, surplus: (Int, Int)?) {
  var gain = 0
  if surplus is some((before, after)) {
    mark = min(@mark else before, before + wobble)
    gain = max(after - mark, 0)
    @mark = mark + gain
  } else {
    @mark = none
  }

  @found = min(max(@found - doubt.lapsed, 0) + gain, doubt.bytes)
}

pub type Unseen {
  pub readonly copies: Growth = Growth {},
  pub readonly mappings: Growth = Growth {},
  // The running totals of the balances' `faulted` and `credited`.
  faulted: Int = 0,
  credited: Int = 0,
  last: MachineUsage? = none,
}

pub fn Unseen.new() -> Unseen { Unseen {} }

pub fn Unseen.found(self) -> Int { @copies.found + @mappings.found }

// `before` and `after` are from just before and after the counters in `balance` were read.
pub fn Unseen.follow(edit self, balance: Balance, before: MachineUsage?, after: MachineUsage?) {
  @faulted += balance.faulted
  @credited += balance.credited
  var anonymous: (Int, Int)? = none, mapped: (Int, Int)? = none

  // A process that a listing missed comes back with all the faults that it ever had.
  if (replace(edit @last, before), before, after) is (some(last), some(first), some(second))
      and balance.faulted <= second.faulted - last.faulted {
    anonymous = (@anonymous_surplus(first), @anonymous_surplus(second))
    mapped = (@mapped_surplus(first), @mapped_surplus(second))
  }

  @copies.follow(balance.copies, anonymous)
  @mappings.follow(balance.mappings, mapped)
}

fn Unseen.anonymous_surplus(self, machine: MachineUsage) -> Int {
  machine.anonymous - @credited - (machine.faulted - @faulted) - machine.faulted_huge
}

fn Unseen.mapped_surplus(self, machine: MachineUsage) -> Int {
  machine.mapped - (machine.faulted - @faulted) * pages_per_file_fault
}

// Starts again from a new reading, which is `short` of the total that was known before it. It has
// missed what each process added after its turn, and of that `copied` is known to be copies.
pub fn Unseen.carry_over(edit self, balance: Balance, short: Int, copied: Int) {
  @copies.found = max(min(min(short, copied), balance.copies.bytes), 0)
  @mappings.found = max(min(short - @copies.found, balance.mappings.bytes), 0)
}
