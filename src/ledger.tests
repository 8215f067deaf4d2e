import ./fakes { id_of, mib }
import ./snapshot { Region }

// Sizes are in MiB.
fn usage(
  anonymous: Int,
  mapped: Int = 0,
  faulted: Int = 0,
  has_own_program: Bool = false,
) -> Usage {
  Usage {
    resident: Size((anonymous + mapped) * mib),
    anonymous: Size(anonymous * mib),
    faulted: Size(faulted * mib),
    has_own_program,
  }
}

fn by_id(all: [(Int, Usage)]) -> Map<Id, Usage> { Map.of(all, ((pid, now)) => (id_of(pid), now)) }

fn Ledger.balance_of(edit self, all: [(Int, Usage)], mirror: Int = 0) -> Balance {
  listed = all.map(((pid, now)) => {
    Member {
      id: id_of(pid),
      parent: if pid == 100 { 1 } else { 100 },
      mirrors_parent: pid == mirror,
      name: "job",
      resident: now.resident,
      mark: now.resident,
    }
  })

  @balance(listed, by_id(all))
}

// A process that has a grid of 300 MiB, and was given this share of it.
fn with_grid(pid: Int, share: Int, end: u64 = 0x9000) -> ProcessMemory {
  grid = Region {
    kind: :anonymous,
    start: end - 0x1000,
    end,
    resident: 300 << 20,
    anonymous: 300 << 20,
    proportional: Size(share * mib),
    shared: if share < 300 { 300 << 20 } else { 0 },
  }

  ProcessMemory { id: id_of(pid), name: "job", regions: [grid] }
}

const pool: List<(Int, Usage)> = [(100, usage(300)), (101, usage(300)), (102, usage(300))]

fn pool_ledger() -> Ledger {
  Ledger.new(none).renewed(pool.map(((pid, _)) => with_grid(pid, 100)), by_id(pool), by_id(pool))
}

test "a fork adds nothing, and what a worker then takes is added" {
  var ledger = Ledger.new(id_of(100))
  expect ledger.balance_of(pool)
    == Balance { held: 300 * mib, resident: 900 * mib, largest: 300 * mib }
  later = ledger.balance_of([pool[0], pool[1], (102, usage(350, faulted: 50))])
  expect later.held == 350 * mib and later.copies.bytes == 0
}

test "a worker's exit takes only its own memory away" {
  var ledger = pool_ledger()
  expect ledger.balance_of([pool[0], pool[1], (102, usage(350))]).held == 350 * mib
  expect ledger.balance_of(pool[..2]).held == 300 * mib
}

test "a program of its own counts with all its anonymous memory" {
  var ledger = pool_ledger()
  started = usage(20, 5, has_own_program: true)
  expect ledger.balance_of([pool[0], pool[1], (each(102, 103), started)]).held == 320 * mib
}

test "overwriting, mapping and letting go of what's shared are in doubt" {
  var ledger = pool_ledger()
  balance =
    ledger.balance_of([(100, usage(100)), (101, usage(300, 40)), (102, usage(300, faulted: 70))])
  expect balance.held == 100 * mib and balance.maybe_kept == 200 * mib
  expect balance.mapped.in_doubt == 40 * mib and balance.copies.bytes == 70 * mib
  expect ledger.balance_of(pool[1..]).maybe_kept == 300 * mib
}

test "a grid isn't counted again for a process that ended or freed it during the reading" {
  reading = [with_grid(100, 150), with_grid(101, 300)]
  after: List<(Int, Usage)> = each([pool[1]], [(100, usage(0)), pool[1]])
  var ledger = Ledger.new(none).renewed(reading, by_id(pool), by_id(after))
  expect ledger.balance_of(after).held == 300 * mib
}

test "a second pool's grid goes when that pool does" {
  both = pool + [(103, usage(300))]
  reading = [
    with_grid(100, 150),
    with_grid(101, 150),
    with_grid(102, 150, 0x5000),
    with_grid(103, 150, 0x5000),
  ]
  var ledger = Ledger.new(none).renewed(reading, by_id(both), by_id(both))
  expect ledger.balance_of(both).held == 600 * mib
  expect ledger.balance_of(pool[..2]).held == 300 * mib
}

test "the doubt about a worker's copies lapses when it ends or lets go of them" {
  var ledger = pool_ledger()
  _ = ledger.balance_of([pool[0], (101, usage(300, faulted: 70)), (102, usage(300, faulted: 50))])
  expect ledger.balance_of([pool[0], (101, usage(280, faulted: 70))]).copies
    == Doubt { bytes: 50 * mib, lapsed: 70 * mib }
}

test "a file isn't counted again for a process that mapped it during the reading" {
  reading = [with_grid(100, 300), with_grid(101, 150)].map(process => ProcessMemory {
    ..process,
    regions: [Region { ..process.regions[0], kind: :file, anonymous: 0 }],
  })

  after = [(100, usage(0, 300)), (101, usage(0, 300))]
  var ledger = Ledger.new(none).renewed(reading, by_id([after[0], (101, usage(0))]), by_id(after))
  balance = ledger.balance_of(after)
  expect balance.held == 300 * mib and balance.mapped.in_doubt == 300 * mib
}

test "what a worker took before it was seen counts, once it's known not to be its parent's" {
  var ledger = pool_ledger()
  expect ledger.balance_of([pool[0], (103, usage(310, faulted: 11))], mirror: 103).held == 300 * mib
  expect ledger.balance_of([pool[0], (103, usage(320, faulted: 21))]).held == 320 * mib
}

test "what its parent has just freed isn't taken for each new worker's own" {
  var ledger = pool_ledger()
  churning = usage(300, faulted: 40)
  expect ledger.balance_of([(100, usage(200)), (103, churning), (104, churning)]).held == 200 * mib
}
