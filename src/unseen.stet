// Finds growth that the processes' own counters leave in doubt, from those of the whole machine.
//
// The machine counts each page once, but has other programs' pages too. They can't take a page
// without a fault, so all that their faults could have added is taken off, and what's left is the
// command's. On a busy machine that may be less than it really added, which the next reading puts
// right. For mapped files, they also show a fall that the processes' own counters hide.
import ./ledger { Balance, Doubt, Mappings }
import ./procfs { MachineUsage }

// The machine's counters lag by some pages for each processor, so they wobble. Each wobble would be
// found anew if a fall this small weren't ignored.
const wobble = 8 << 20

// A fault on a file maps its neighbors too.
const pages_per_file_fault = 16

// Overwritten pages. The surplus of anonymous memory is what the machine has of it, less what the
// ledger has credited and what other programs' faults could have added. Only the changes in that
// mean anything.
pub type Growth {
  // What the command is known to have added since the last reading.
  pub readonly found: Int = 0,
  // The surplus above which there's more to find, if that's known.
  mark: Int? = none,
}

// `surplus` is from just before and just after the command's own counters were read.
fn Growth.follow(edit self, doubt: Doubt, surplus: (Int, Int)?) {
  var gain = 0
  if surplus is some((before, after)) {
    mark = min(@mark else before, before + wobble)
    gain = max(after - mark, 0)
    @mark = mark + gain
  } else {
    @mark = none
  }

  @found = min(max(@found - doubt.lapsed, 0) + gain, doubt.bytes)
}

// Files and shared memory. A process can swap its own pages for shared ones between two samples, so
// that only the machine shows the fall. Then there's less than the ledger has credited.
pub type Remapping {
  // What's known to be there beyond the ledger's credit. This may be negative.
  pub readonly found: Int = 0,
  // Since the last reading: rises in the machine's memory that may have been unseen swaps.
  pub readonly suspected: Int = 0,
  // The running total of all that may have been unmapped.
  pub readonly dropped: Int = 0,
  // How much of the last reading wasn't believed, and may still be there.
  withheld: Int = 0,
  // How much of the machine's memory has been accounted for, if that's known.
  mark: Int? = none,
}

// What the machine has, from just before and just after the command's own counters were read.
data Levels { before: Int, after: Int, by_others: Int }

fn Remapping.follow(edit self, seen: Mappings, levels: Levels?) {
  // What's counted of the pages that it was seen to unmap, at the most.
  counted = max(@found, 0)
  lost = min(seen.fallen, seen.debited + counted)
  most_dropped = seen.fallen + seen.swappable
  @dropped += most_dropped
  (some(Levels { before, after, by_others }), some(mark)) = (levels, @mark) else {
    @mark = levels?.after
    return @add(-lost - min(seen.swappable_credit + counted, seen.swappable), seen)
  }

  shown = after - mark
  has_fallen = shown < -lost - wobble
  change = if has_fallen {
    max(shown, -most_dropped)
  } else {
    (shown - by_others).clamp(-lost, seen.risen)
  }

  @add(change, seen)

  // What's left over belongs to other programs, unless it came too late for the command's counters
  // to show. Small falls are left to add up.
  slack = if has_fallen { 0 } else { wobble }
  next = (mark + change).clamp(min(before, after) - seen.deferred, max(before, after) + slack)
  @suspected += min(max(next - mark - change - by_others, 0), seen.swappable)
  @mark = next
}

// `change` is in all the command's files and shared memory, so it includes the ledger's debits.
fn Remapping.add(edit self, change: Int, seen: Mappings) {
  @found = max(@found + change + seen.debited, -seen.credit)
  @withheld = max(@withheld - max(-change, seen.fallen), 0)
}

// A reading may have counted what was dropped meanwhile beside what took its place, or a page twice
// if it changed hands. So if it then shows more than was known, a second one has to agree.
fn Remapping.carry_over(edit self, fresh: Mappings, short: Int, dropped: Int) {
  @withheld = (-short - @withheld).clamp(0, min(dropped, fresh.credit))
  @found = short.clamp(0, fresh.bytes) - @withheld
  @suspected = 0
}

pub type Unseen {
  pub readonly copies: Growth = Growth {},
  pub readonly mappings: Remapping = Remapping {},
  // The running totals of the balances' `faulted` and `credited`.
  faulted: Int = 0,
  credited: Int = 0,
  last: MachineUsage? = none,
  // The command's faults that came after `last` was read, and were in that same balance.
  faults_ahead: Int = 0,
}

pub fn Unseen.new() -> Unseen { Unseen {} }

pub fn Unseen.found(self) -> Int { @copies.found + @mappings.found }

// `before` and `after` are from just before and after the counters in `balance` were read.
pub fn Unseen.follow(edit self, balance: Balance, before: MachineUsage?, after: MachineUsage?) {
  @faulted += balance.faulted
  @credited += balance.credited
  var anonymous: (Int, Int)? = none, mapped: Levels? = none

  // A process that a listing missed comes back with all the faults that it ever had.
  if (replace(edit @last, before), before, after) is (some(last), some(first), some(second))
      and balance.faulted <= second.faulted - last.faulted {
    anonymous = (@anonymous_surplus(first), @anonymous_surplus(second))
    others_faults = first.faulted - last.faulted - balance.faulted - @faults_ahead
    @faults_ahead = (-others_faults).clamp(0, second.faulted - first.faulted)
    mapped = Levels {
      before: first.mapped,
      after: second.mapped,
      by_others: max(others_faults, 0) * pages_per_file_fault,
    }
  }

  @copies.follow(balance.copies, anonymous)
  @mappings.follow(balance.mappings, mapped)
}

fn Unseen.anonymous_surplus(self, machine: MachineUsage) -> Int {
  machine.anonymous - @credited - (machine.faulted - @faulted) - machine.faulted_huge
}

// Starts again from a new reading, which is `short` of the total that was known before it. It has
// missed what each process added after its turn, and of that `copied` is known to be copies.
// `dropped` is what may have been unmapped while it was made.
pub fn Unseen.carry_over(edit self, balance: Balance, short: Int, copied: Int, dropped: Int) {
  @copies.found = max(min(min(short, copied), balance.copies.bytes), 0)
  @mappings.carry_over(balance.mappings, short - @copies.found, dropped)
}
