// Finds growth that the processes' own counters leave in doubt, from those of the whole machine.
//
// The machine counts each page once, but has other programs' pages too. They can't take a page
// without a fault, so all that their faults could have added is taken off, and what's left is the
// command's. On a busy machine that may be less than it really added, which the next reading puts
// right. For mapped files, they also show a fall that the processes' own counters hide.
//
// `Copies` follows overwritten pages, and `Mappings` follows files and shared memory. Each keeps a
// baseline, which is the level of the machine's counter that has been accounted for.
import ./ledger { Balance, Doubt, MappedChanges, MappedLevels }
import ./procfs { MachineUsage }

// The machine's counters lag by some pages for each processor, so they wobble. Each wobble would be
// found anew if a fall this small weren't ignored.
const wobble = 8 << 20

// A fault on a file maps its neighbors too.
const pages_per_file_fault = 16

// One of the machine's counters, from just before and just after the command's own were read. What
// happened in between may not show in the command's until the next sample.
data Bracket { before: Int, after: Int }

pub type Unseen {
  pub readonly copies: Copies = Copies {},
  pub readonly mappings: Mappings = Mappings {},
  faults: Faults = Faults {},
  // The running totals of the balances' `faulted` and `credited`.
  faulted: Int = 0,
  credited: Int = 0,
}

pub fn Unseen.new() -> Unseen { Unseen {} }

pub fn Unseen.found(self) -> Int { @copies.found + @mappings.found }

// `before` and `after` are from just before and after the counters in `balance` were read.
pub fn Unseen.follow(edit self, balance: Balance, before: MachineUsage?, after: MachineUsage?) {
  @faulted += balance.faulted
  @credited += balance.credited
  others_faults = @faults.by_others(balance.faulted, before?.faulted, after?.faulted)
  if (others_faults, before, after) is (some(by_others), some(first), some(second)) {
    @copies.follow(balance.copies, Bracket { before: @surplus(first), after: @surplus(second) })
    mapped = Bracket { before: first.mapped, after: second.mapped }
    @mappings.follow(balance, mapped, by_others * pages_per_file_fault)
  } else {
    @copies.follow(balance.copies, none)
    @mappings.follow_blindly(balance)
  }
}

// What the machine has of anonymous memory, less what the ledger has credited and what other
// programs' faults could have added. Only the changes in it mean anything.
fn Unseen.surplus(self, machine: MachineUsage) -> Int {
  machine.anonymous - @credited - (machine.faulted - @faulted) - machine.faulted_huge
}

// Starts again from a new reading, which is `short` of the total that was known before it. It has
// missed what each process added after its turn, and of that `copied` is known to be copies.
// `dropped` is what may have been unmapped while it was made.
pub fn Unseen.carry_over(edit self, balance: Balance, short: Int, copied: Int, dropped: Int) {
  @copies.found = max(min(min(short, copied), balance.copies.bytes), 0)
  @mappings.carry_over(balance.mapped, short - @copies.found, dropped)
}

// Tells other programs' page faults from the command's. Each counts as a page.
type Faults {
  // The machine's count from just before the last sample's counters were read.
  last: Int? = none,
  // The command's faults that came after that, but soon enough to be in that sample's counters. The
  // machine's next count has them, and they'd be taken for another program's.
  counted_early: Int = 0,
}

// How many the others have had since the last sample, in which time the command has had `own`.
// Returns none if the machine's counters are hidden, or can't be squared with the command's.
fn Faults.by_others(edit self, own: Int, before: Int?, after: Int?) -> Int? {
  (some(last), some(first), some(second)) =
    (replace(edit @last, before), before, after) else return none

  // A process that a listing missed comes back with all the faults that it ever had.
  if own > second - last { return none }
  rest = first - last - own - @counted_early

  // No more can have come early than the machine had while the counters were read.
  @counted_early = (-rest).clamp(0, second - first)
  max(rest, 0)
}

// Inherited pages that have been overwritten. They show as a rise in the machine's surplus.
pub type Copies {
  // What the command is known to have added since the last reading.
  pub readonly found: Int = 0,
  // The surplus above which there's more to find, if that's known.
  baseline: Int? = none,
}

fn Copies.follow(edit self, doubt: Doubt, surplus: Bracket?) {
  var gain = 0
  if surplus is some(Bracket { before, after }) {
    // It follows a fall, or what another program frees would hide the copies that come later.
    baseline = min(@baseline else before, before + wobble)
    gain = max(after - baseline, 0)
    @baseline = baseline + gain
  } else {
    @baseline = none
  }

  // No more can have been copied than the command's own faults allow.
  @found = min(max(@found - doubt.lapsed, 0) + gain, doubt.bytes)
}

// Files and shared memory. A process can swap its own pages for shared ones between two samples, so
// that only the machine shows the fall. Then there's less than the ledger has credited.
pub type Mappings {
  // What's known to be there beyond the ledger's credit. This may be negative.
  pub readonly found: Int = 0,
  // Since the last reading: rises in the machine's memory that may have been unseen swaps.
  pub readonly suspected: Int = 0,
  // The running total of all that may have been unmapped.
  pub readonly dropped: Int = 0,
  // How much of the last reading wasn't believed, and may still be there.
  withheld: Int = 0,
  // How much of the machine's mapped memory has been accounted for, if that's known.
  baseline: Int? = none,
}

// `by_others` is the most that other programs can have mapped since the last sample.
fn Mappings.follow(edit self, balance: Balance, machine: Bracket, by_others: Int) {
  baseline = @baseline else {
    @follow_blindly(balance)
    @baseline = machine.after
    return
  }

  seen = balance.mapped_changes
  (shown, lost) = (machine.after - baseline, @lost(seen))
  has_fallen_unseen = shown < -lost - wobble
  change = if has_fallen_unseen {
    // The limit keeps another program's unmapping from taking off more than the command dropped.
    max(shown, -seen.most_dropped())
  } else {
    // The floor keeps others' faults, which may have mapped nothing, from passing for a fall. The
    // ceiling keeps others' pages from counting, where the command wasn't seen to map as many.
    (shown - by_others).clamp(-lost, seen.risen)
  }

  @add(change, balance)

  // What's left over is put down to other programs, by moving the baseline. The floor keeps their
  // rise from being found later, and stops short of what the command's counters have yet to show.
  // The ceiling keeps their fall from being taken off later, but leaves small ones to add up.
  explained = baseline + change
  floor = min(machine.before, machine.after) - balance.mapped.uncounted
  ceiling = max(machine.before, machine.after) + if has_fallen_unseen { 0 } else { wobble }
  next = explained.clamp(floor, ceiling)
  @baseline = next

  // A rise that's too large for their faults may be a swap of shared pages for a process's own.
  @suspected += min(max(next - explained - by_others, 0), seen.swappable)
}

// With no help from the machine, it takes off all that's counted and may have been swapped.
fn Mappings.follow_blindly(edit self, balance: Balance) {
  seen = balance.mapped_changes
  maybe_swapped = min(seen.swappable_credit + max(@found, 0), seen.swappable)
  @add(-@lost(seen) - maybe_swapped, balance)
  @baseline = none
}

// The most that the estimate has of the pages that were seen to be unmapped. The rest were never
// counted, so they aren't taken off.
fn Mappings.lost(self, seen: MappedChanges) -> Int {
  min(seen.fallen, seen.debited + max(@found, 0))
}

// `change` is in all the command's files and shared memory, so it includes the ledger's debits.
fn Mappings.add(edit self, change: Int, balance: Balance) {
  seen = balance.mapped_changes
  @dropped += seen.most_dropped()

  // No more can be taken off than the ledger has credited.
  @found = max(@found + change + seen.debited, -balance.mapped.credit)
  @withheld = max(@withheld - max(-change, seen.fallen), 0)
}

// A reading may have counted what was dropped meanwhile beside what took its place, or a page twice
// if it changed hands. So if it then shows more than was known, a second one has to agree.
fn Mappings.carry_over(edit self, fresh: MappedLevels, short: Int, dropped: Int) {
  @withheld = (-short - @withheld).clamp(0, min(dropped, fresh.credit))
  @found = short.clamp(0, fresh.in_doubt) - @withheld
  @suspected = 0
}
