// Carries a reading that counted each page once forward, by the kernel's cheap counters.
//
// Each page is credited to one process. New anonymous memory is added to its credit, and whatever
// it lets go of is taken off, though others may still have it. So the total errs low, and neither a
// fork, an exit nor sharing can raise it. What the counters can't settle is kept as doubt.
import ./processes { Id, Member, Usage }
import ./sharing
import ./snapshot { ProcessMemory }

data Account { credit: Int, since: Usage }

fn Account.held(self, now: Usage) -> Int {
  grown = now.anonymous - @since.anonymous
  (@credit + grown + min(now.mapped() - @since.mapped(), 0)).clamp(0, now.resident)
}

pub data Balance {
  // The least that the processes hold.
  held: Int = 0,
  // Their resident totals added up, which is the most.
  resident: Int = 0,
  largest: Int = 0,
  // Page faults that no growth accounts for. Each may have copied an inherited page, or made one
  // that's been freed again.
  maybe_copied: Int = 0,
  // Pages of files and shared memory that were mapped, which another process may have had already.
  maybe_new: Int = 0,
  // Credit that was taken off, for pages that another process may still have.
  maybe_kept: Int = 0,
}

pub type Ledger {
  accounts: Map<Id, Account> = Map(),
  // The credit of the processes that have since ended or called exec.
  closed: Int = 0,
  // The process that had everything to itself when the ledger began.
  founder: Id?,
}

pub fn Ledger.new(founder: Id?) -> Ledger { Ledger { founder } }

// `reading` has the processes' regions, parents first. They were running, with these counters from
// before and after it.
pub fn Ledger.of(
  reading: [ProcessMemory],
  before: Map<Id, Usage>,
  after: Map<Id, Usage>,
) -> Ledger {
  // If one let go of shared pages meanwhile, those that were read later were given its share too.
  steady = reading.filter(process => {
    shared = process.regions.sum(region => region.shared)
    after.get(process.id) is some(now) and now.resident >= shared
  })

  var accounts = Map<Id, Account>()
  for id, now in after {
    accounts[id] = Account { credit: 0, since: Usage { ..now, faulted: 0 } }
  }

  counted = sharing.count_once(steady)
  for at, credit in credits(counted) {
    process = counted[at]
    since = Usage {
      resident: Size(process.resident()),
      anonymous: Size(process.regions.sum(region => region.anonymous)),
      faulted: before[process.id].faulted,
      has_own_program: after[process.id].has_own_program,
    }

    accounts[process.id] = Account { credit, since }
  }

  Ledger { accounts, founder: none }
}

// The shared pages of an inherited region go to the eldest that have it, so that the total doesn't
// dip whenever a worker ends.
fn credits(counted: [ProcessMemory]) -> List<Int> {
  var unclaimed = Map<(Text, u64), Int>()
  for process in counted {
    for region in process.regions {
      unclaimed.get_or_insert((region.name, region.end), 0) += region.shared - region.elsewhere
    }
  }

  var all = List<Int>()
  for process in counted {
    var credit = 0
    for region in process.regions {
      edit left = unclaimed.get_or_insert((region.name, region.end), 0)
      claimed = min(left, region.shared)
      left -= claimed
      credit += region.resident - region.shared + claimed
    }

    all.push(credit)
  }

  all
}

// `listed` is all the processes, and `usages` is a second reading of those that have memory of
// their own. As in `processes.held_together`, what one has taken between the two doesn't count yet.
pub fn Ledger.balance(edit self, listed: [Member], usages: Map<Id, Usage>) -> Balance {
  ids = Set.of(listed.map(member => member.id))
  for id, account in @accounts {
    if not ids.has(id) { @closed += account.credit }
  }

  @accounts.retain((id, _) => ids.has(id))
  var balance = Balance { maybe_kept: @closed }
  for member in listed {
    now = usages.get(member.id) else continue
    account = @account_for(member.id, now)
    lesser = min(member.resident, now.resident)
    held = account.held(now)
    grown = max(now.anonymous - account.since.anonymous, 0)
    balance.held += max(held - (now.resident - lesser), 0)
    balance.resident += lesser
    balance.largest = max(balance.largest, lesser)
    balance.maybe_copied += max(now.faulted - account.since.faulted - grown, 0)
    balance.maybe_new += max(now.mapped() - account.since.mapped(), 0)
    balance.maybe_kept += max(account.credit - held, 0)
  }

  balance
}

fn Ledger.account_for(edit self, id: Id, now: Usage) -> Account {
  if @accounts.get(id) is some(known) {
    if known.since.has_own_program == now.has_own_program { return known }
    @closed += known.credit
  }

  opened = if @founder == id and not @accounts.has(id) {
    Account { credit: now.resident, since: now }
  } else if now.has_own_program {
    Account { credit: 0, since: Usage { has_own_program: true } }
  } else {
    // A child of fork may have inherited all that it has, but it begins with no faults.
    Account { credit: 0, since: Usage { ..now, faulted: 0 } }
  }

  @accounts[id] = opened
  opened
}
