// Guesses whether a child is using its parent's memory, as it does from vfork until exec.
//
// Linux's /proc doesn't say so, and such a child shows its parent's totals as its own.
import ./proc
import ./processes
import ./procfs { Stat, Totals }

// `starter` is the parent's thread that lists the child, and `earlier` is the parent's totals from
// before `own` was read.
pub fn seems_to_borrow(child: Stat, own: Totals, starter: Int, earlier: Totals) -> Bool {
  if child.has_own_program { return false }

  // The starter is blocked during a vfork, but not at its very start and end. A child of fork that
  // has hardly run has next to nothing of its own either.
  if child.is_starting { return true }
  if proc.stat(child.parent, starter)?.activity != :blocked { return false }

  // It may be blocked for a disk instead.
  later = proc.totals(child.parent, [starter]) else return false
  may_be_same_memory(earlier, own, later)
}

// Compares a child's totals with its parent's from just before and just after.
fn may_be_same_memory(earlier: Totals, own: Totals, later: Totals) -> Bool {
  has_held_still = earlier.address_space == later.address_space
    and earlier.resident == later.resident
    and earlier.mark == later.mark
  if has_held_still { return processes.are_alike(own.resident, later.resident) }

  // Another thread is changing the memory, and only its mark moves steadily enough to compare.
  own.has_mark_between(earlier, later)
}
