// Carries a reading that counted each page once forward, by the kernel's cheap counters.
//
// Each page is credited to one process. New anonymous memory is added to its credit, and whatever
// it lets go of is taken off, though others may still have it. So the total errs low, and neither a
// fork, an exit nor sharing can raise it. What the counters can't settle is kept as doubt.
import ./processes { Id, Member, Usage }
import ./sharing
import ./snapshot { FileId, ProcessMemory }

data Account {
  // For anonymous memory, as of `since`.
  credit: Int,
  // For files and shared memory. What it maps later may be another's, so this only ever falls.
  mapped_credit: Int,
  // The least that it has had of those since then.
  least_mapped: Int,
  since: Usage,
  // From the latest balance.
  last: Usage,
}

fn Account.new(since: Usage, credit: Int = 0, mapped_credit: Int = 0) -> Account {
  Account { credit, mapped_credit, least_mapped: since.mapped(), since, last: since }
}

// This is negative if the process has let go of more than it was credited with.
fn Account.credit_at(self, now: Usage) -> Int { @credit + now.anonymous - @since.anonymous }

// Each page fault that no growth accounts for may have copied an inherited page.
fn Account.maybe_copied(self, now: Usage) -> Int {
  grown = max(now.anonymous - @since.anonymous, 0)
  max(now.faulted - @since.faulted - grown + min(@credit_at(now), 0), 0)
}

// Takes what it has unmapped off its credit, and adds its part to the balance.
fn Account.follow_mappings(edit self, now: Usage, edit balance: Balance) {
  fallen = max(@last.mapped() - now.mapped(), 0)
  debited = min(fallen, @mapped_credit)
  @mapped_credit -= debited
  @least_mapped = min(@least_mapped, now.mapped())
  balance.mapped.in_doubt += now.mapped() - @least_mapped
  balance.mapped.credit += @mapped_credit

  edit changes = balance.mapped_changes
  changes.risen += max(now.mapped() - @last.mapped(), 0)
  changes.fallen += fallen
  changes.debited += debited
  if now.faulted > @last.faulted {
    changes.swappable += min(now.mapped(), @last.mapped())
    changes.swappable_credit += @mapped_credit
  }
}

// Pages that may have been added since the reading.
pub data Doubt {
  bytes: Int = 0,
  // How much has dropped out of that since the last balance, as when a process ends.
  lapsed: Int = 0,
}

fn Doubt.add(edit self, last: Int, now: Int) {
  @bytes += now
  @lapsed += max(last - now, 0)
}

// What the processes have of files and shared memory, as of one balance.
pub data MappedLevels {
  credit: Int = 0,
  // What they may have that isn't credited, since it was mapped or taken off after the reading.
  in_doubt: Int = 0,
  // What has been mapped by children that aren't counted yet, since they mirror their parents. The
  // machine shows it already, but it's only in `risen` once they're counted.
  uncounted: Int = 0,
}

// What became of their files and shared memory between the last balance and this one.
pub data MappedChanges {
  // What they were seen to map and unmap, and the credit that was taken off.
  risen: Int = 0,
  fallen: Int = 0,
  debited: Int = 0,
  // A process that has had a page fault may also have swapped pages for as many others, unseen.
  // This is the most that they can have swapped, and their credit for that.
  swappable: Int = 0,
  swappable_credit: Int = 0,
}

// The most that they can have unmapped, seen or not.
pub fn MappedChanges.most_dropped(self) -> Int { @fallen + @swappable }

pub data Balance {
  // The least that the processes hold.
  held: Int = 0,
  // Their resident totals added up, which is the most.
  resident: Int = 0,
  largest: Int = 0,
  copies: Doubt = Doubt {},
  mapped: MappedLevels = MappedLevels {},
  mapped_changes: MappedChanges = MappedChanges {},
  // Credit that was taken off, for anonymous pages that another process may still have.
  maybe_kept: Int = 0,
  // Since the last balance: their page faults, and the change in their credit for anonymous memory.
  faulted: Int = 0,
  credited: Int = 0,
}

pub type Ledger {
  accounts: Map<Id, Account> = Map(),
  // The credit of the processes that have since ended or called exec.
  closed: Int = 0,
  // All that has been taken off the credit for files and shared memory.
  debited: Int = 0,
  // How much the reading may have counted twice.
  excess: Int = 0,
  // The process that had everything to itself when the ledger began.
  founder: Id? = none,
}

pub fn Ledger.new(founder: Id?) -> Ledger { Ledger { founder } }

// `reading` has the processes' regions, parents first. They were running and were read in turn,
// with these counters from before the first and after the last.
pub fn Ledger.renewed(
  self,
  reading: [ProcessMemory],
  before: Map<Id, Usage>,
  after: Map<Id, Usage>,
) -> Ledger {
  // One that began too late to be read has only what it took itself, and goes on as it was.
  var ledger = Ledger { accounts: @accounts }, steady = List<ProcessMemory>()
  ledger.accounts.retain((_, account) => account.credit == 0 and account.mapped_credit == 0)
  for process in reading {
    now = after.get(process.id) else continue

    // If it let go of shared pages meanwhile, those that were read later were given its share too.
    if now.resident < process.regions.sum(region => region.shared) {
      ledger.accounts[process.id] = Account.new(Usage { ..now, faulted: 0 })
    } else {
      steady.push(process)
    }
  }

  counted = sharing.count_once(steady)
  ledger.excess = beyond_their_files(counted)
  for at, (credit, mapped_credit) in credits(counted) {
    process = counted[at]
    anonymous = Size(process.regions.sum(region => region.anonymous))

    // If it mapped a page meanwhile, one that was read earlier may have been given all of that.
    newly_mapped = max(process.resident() - anonymous - before[process.id].mapped(), 0)
    ledger.excess += newly_mapped
    since = Usage {
      resident: Size(process.resident()),
      anonymous,
      faulted: before[process.id].faulted,
      has_own_program: after[process.id].has_own_program,
    }

    ledger.accounts[process.id] = Account {
      ..Account.new(since, credit, mapped_credit),
      least_mapped: since.mapped() - newly_mapped,
    }
  }

  ledger
}

// A page that changed hands during a reading can be in it twice. That shows if a file then counts
// for more than the part of it that's mapped.
fn beyond_their_files(counted: [ProcessMemory]) -> Int {
  regions = counted.flat_map(process => process.regions.filter(region => region.file != FileId {}))
  var beyond = 0
  for _, same in regions.group_by(region => copy region.file) {
    from = same.map(region => i128(region.offset)).min() else 0
    to = same.map(region => i128(region.offset) + region.end - region.start).max() else 0
    pages = same.sum(region => max(region.counted() - region.anonymous, 0))
    beyond += Int(max(pages - (to - from), 0))
  }

  beyond
}

// The shared pages of an inherited region go to the eldest that have it, so that the total doesn't
// dip whenever a worker ends. Each process's credit is for anonymous memory, and for the rest.
fn credits(counted: [ProcessMemory]) -> List<(Int, Int)> {
  var unclaimed = Map<(Text, u64), Int>()
  for process in counted {
    for region in process.regions {
      unclaimed.get_or_insert((region.name, region.end), 0) += region.shared - region.elsewhere
    }
  }

  var all = List<(Int, Int)>()
  for process in counted {
    var anonymous = 0, mapped = 0
    for region in process.regions {
      edit left = unclaimed.get_or_insert((region.name, region.end), 0)
      claimed = min(left, region.shared)
      left -= claimed
      credit = region.resident - region.shared + claimed
      anonymous += min(credit, region.anonymous)
      mapped += max(credit - region.anonymous, 0)
    }

    all.push((anonymous, mapped))
  }

  all
}

// `usages` is a second reading of the processes that were just listed. As in
// `processes.held_together`, what one has taken between the two doesn't count yet.
pub fn Ledger.balance(edit self, listed: [Member], usages: Map<Id, Usage>) -> Balance {
  var balance = Balance { held: -@excess }, earlier = replace(edit @accounts, Map())

  // By pid, the most anonymous memory that a child may have inherited since the last balance.
  var bequests = Map<Int, Size>()
  for member in listed {
    counters = usages.get(member.id) else continue
    var account = match earlier.get(member.id) {
      some(known) if known.since.has_own_program == counters.has_own_program => {
        kept = copy known
        _ = earlier.swap_remove(member.id)
        kept
      }
      none if @founder == member.id => Account.new(counters, counters.anonymous, counters.mapped())
      else => first_account(counters, bequests.get(member.parent))
    }

    bequests[member.id.pid] = max(account.last.anonymous, counters.anonymous)

    // A child that may have its parent's very memory is only credited once it's known not to.
    now = if member.mirrors_parent {
      Usage { ..account.last, faulted: counters.faulted }
    } else {
      copy counters
    }

    lesser = min(member.resident, now.resident)
    if not member.mirrors_parent {
      balance.resident += lesser
      balance.largest = max(balance.largest, lesser)
    }

    account.follow_mappings(now, edit balance)
    balance.mapped.uncounted += max(counters.mapped() - now.mapped(), 0)
    anonymous = max(account.credit_at(now), 0)
    balance.held += max(anonymous + account.mapped_credit - (now.resident - lesser), 0)
    balance.maybe_kept += max(account.credit - anonymous, 0)
    balance.copies.add(account.maybe_copied(account.last), account.maybe_copied(now))
    balance.faulted += now.faulted - account.last.faulted
    balance.credited += anonymous - max(account.credit_at(account.last), 0)
    account.last = now
    @accounts[member.id] = account
  }

  for _, edit gone in earlier {
    @closed += gone.credit
    balance.copies.add(gone.maybe_copied(gone.last), 0)
    gone.follow_mappings(Usage {}, edit balance)
  }

  @founder = none
  @debited += balance.mapped_changes.debited
  balance.mapped.in_doubt += @debited
  balance.maybe_kept += @closed
  balance
}

// A child of fork begins with no faults, and with no more than its parent had.
fn first_account(now: Usage, bequest: Size?) -> Account {
  if now.has_own_program { return Account.new(Usage { has_own_program: true }) }
  own = min(max(now.anonymous - (bequest else now.anonymous), 0), now.faulted)
  Account.new(Usage { resident: Size(now.resident - own), anonymous: Size(now.anonymous - own) })
}
