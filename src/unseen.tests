import ./fakes { mib }

// What happens between two samples, in MiB.
data Step {
  // The command copies inherited pages, takes pages and frees them, and maps new or shared ones.
  copied: u8 = 0,
  wasted: u8 = 0,
  newly_mapped: u8 = 0,
  shared: u8 = 0,
  // Other programs take pages, take huge pages, map files and free what they had.
  taken: u8 = 0,
  taken_huge: u8 = 0,
  files: u8 = 0,
  freed: u8 = 0,
}

const at_start = MachineUsage { anonymous: 1 << 40, mapped: 1 << 40, faulted: 0 }

// `off_by` is how far the machine's count of anonymous memory lags at each step.
fn after_steps(steps: [Step], off_by: fn(Int) -> Int) -> Unseen {
  var unseen = Unseen.new(), copies = 0, mappings = 0
  var machine = at_start
  for _ in 0..2 { unseen.follow(Balance {}, machine, machine) }
  for at, step in steps {
    faulted = (Int(step.copied) + step.wasted + step.newly_mapped + step.shared) * mib
    copies += faulted
    mappings += (Int(step.newly_mapped) + step.shared) * mib
    machine.anonymous += (Int(step.copied) + step.taken + step.taken_huge - step.freed) * mib
    machine.mapped += (Int(step.newly_mapped) + step.files) * mib
    machine.faulted += faulted + Int(step.taken) * mib + Int(step.files) * mib / 16
    machine.faulted_huge += Int(step.taken_huge) * mib
    shown = MachineUsage { ..machine, anonymous: Size(machine.anonymous + off_by(at)) }
    balance = Balance {
      faulted,
      copies: Doubt { bytes: copies },
      mapped: MappedLevels { in_doubt: mappings },
      mapped_changes: MappedChanges { risen: (Int(step.newly_mapped) + step.shared) * mib },
    }

    unseen.follow(balance, shown, shown)
  }

  unseen
}

test "whatever other programs do, no more is found than the command added" (steps: List<Step>) {
  unseen = after_steps(steps, _ => 0)
  expect unseen.copies.found <= steps.sum(step => Int(step.copied)) * mib
  expect unseen.mappings.found <= steps.sum(step => Int(step.newly_mapped)) * mib
}

test "on a quiet machine, all that it added is found" (own: List<(u8, u8, u8, u8)>) {
  steps = own.map(((copied, wasted, newly_mapped, shared)) => Step {
    copied,
    wasted,
    newly_mapped,
    shared,
  })

  unseen = after_steps(steps, _ => 0)
  expect unseen.copies.found == steps.sum(step => Int(step.copied)) * mib
  expect unseen.mappings.found == steps.sum(step => Int(step.newly_mapped)) * mib
}

test "another program's free only hides what's copied meanwhile" {
  steps = [Step { copied: 50, taken: 200 }, Step { copied: 50, freed: 200 }, Step { copied: 50 }]
  expect after_steps(steps, _ => 0).found() == 100 * mib - wobble
}

test "what a child maps before it's counted is found once it is" {
  var unseen = after_steps([], _ => 0)
  machine = MachineUsage { ..at_start, mapped: Size(at_start.mapped + 40 * mib) }
  unseen.follow(Balance { mapped: MappedLevels { uncounted: 40 * mib } }, machine, machine)
  expect unseen.found() == 0
  unseen.follow(Balance { mapped_changes: MappedChanges { risen: 40 * mib } }, machine, machine)
  expect unseen.found() == 40 * mib
}

test "a wobble in the machine's counters doesn't add up" {
  expect after_steps(List.filled(100, Step { wasted: 20 }), at => at % 2 * 3 * mib).found()
    == 3 * mib
}

test "what was found goes when its doubt lapses" {
  var unseen = after_steps([Step { copied: 80, wasted: 200 }], _ => 0)
  unseen.follow(Balance { copies: Doubt { bytes: 230 * mib, lapsed: 50 * mib } }, none, none)
  expect unseen.found() == 30 * mib
}

test "the old faults of a process that a listing missed aren't taken for copies" {
  var unseen = after_steps([], _ => 0)
  unseen.follow(
    Balance { faulted: 200 * mib, copies: Doubt { bytes: 200 * mib } },
    at_start,
    at_start,
  )
  expect unseen.found() == 0
}
