// Gives the total for each sample, by either count, and says when to take the next.
//
// To count each page once, the processes' regions have to be read, which takes a while for a large
// pool. So that's only done now and then, without a pause, and src/ledger carries the total on with
// what src/unseen finds.
import ./ledger { Balance, Ledger }
import ./processes { Id, Member, Usage }
import ./procfs
import ./snapshot { Count, ProcessMemory, Region }
import ./trend { Trend }
import ./unseen { Unseen }

const slow_interval = 10ms
const fast_interval = 1ms

// A routine reading comes after this many times as long as the last one took.
const rest_factor = 50

// Each routine reading earns an extra one, and this many can be saved up.
const most_extra_readings = 4

// A busy pool loses the time that's spent on sampling it. So each process after the first adds this
// to the fast interval, up to the slow one.
const interval_per_process = 1250us

// A reading is spread over several samples, so that it can't hide a peak. Each gives it this long
// for each process, or enough to read one.
const slice_per_process = 150us

// An extra reading is for when the doubt stops growing, which may be the top of an unseen climb.
type Occasion = routine | extra

// A reading that's under way.
data Reading {
  occasion: Occasion,
  before: Map<Id, Usage>,
  copied_before: Int,
  dropped_before: Int,
  unread: Deque<Member>,
  found: List<ProcessMemory> = [],
  spent: Duration = 0s,
}

pub type Sampler {
  count: Count,
  start: MonotonicTime,
  ledger: Ledger = Ledger.new(none),
  unseen: Unseen = Unseen.new(),
  // How the doubt has grown since the last reading. Each kind is followed apart, since one may come
  // to rest while the other goes on.
  anonymous_doubt: Trend = Trend.new(),
  mapped_doubt: Trend = Trend.new(),
  reading: Reading? = none,
  next_routine_reading: Duration = 0s,
  extra_readings: Int = most_extra_readings,
}

pub fn Sampler.new(count: Count) -> Sampler { Sampler { count, start: Clock.monotonic() } }

// `listed` have just been listed.
pub fn Sampler.total(edit self, listed: [Member]) -> Size {
  if @count == :resident { return processes.held_together(listed) }
  members = listed.filter(member => member.twin_of is none)
  if members.size < 2 {
    @begin(Ledger.new(members.first()?.id))
    @unseen = Unseen.new()
    return processes.held_together(members)
  }

  machine = processes.machine_usage()
  usages = usages_of(members)
  machine_later = processes.machine_usage()
  balance = @ledger.balance(members, usages)
  @unseen.follow(balance, machine, machine_later)
  renewed = @advance_reading(members, usages, balance)
  @estimate(renewed else balance)
}

// How long to wait after a sample of these processes.
pub fn Sampler.interval(self, members: [Member], is_alert: Bool) -> Duration {
  if @reading is not none { return 0s }
  others = if @count == :once { members.size - 1 } else { 0 }
  fast = max(fast_interval, min(interval_per_process * others, slow_interval))
  if is_alert { fast } else { max(slow_interval, fast * 2) }
}

fn Sampler.now(self) -> Duration { Clock.monotonic() - @start }

fn Sampler.begin(edit self, take ledger: Ledger) {
  @ledger = ledger
  @anonymous_doubt = Trend.new()
  @mapped_doubt = Trend.new()
  @reading = none
}

fn Sampler.estimate(self, balance: Balance) -> Size {
  Size(min(max(balance.held + @unseen.found(), balance.largest), balance.resident))
}

// Starts a reading if one is due, and takes the one that's under way a step further. If that
// finishes it, this returns the sample's balance in the new ledger.
fn Sampler.advance_reading(
  edit self,
  members: [Member],
  usages: Map<Id, Usage>,
  balance: Balance,
) -> Balance? {
  reading = @reading.take() else @start_reading(try @follow_doubt(balance), members, usages)
  if reading.unread.is_empty() { return @finish_reading(reading, members, usages, balance) }
  @continue_reading(reading, slice_per_process * members.size)
  none
}

// Notes how the doubt has grown, and returns the occasion for a reading, if there is one.
fn Sampler.follow_doubt(edit self, balance: Balance) -> Occasion? {
  (now, total) = (@now(), @estimate(balance))
  anonymous = balance.copies.bytes + balance.maybe_kept
  @anonymous_doubt.add(now, Size(anonymous))
  mapped = balance.mapped.in_doubt + @unseen.mappings.suspected
  @mapped_doubt.add(now, Size(mapped))

  // Where next to nothing can be shared, there's nothing to learn.
  room = balance.resident - total
  if room <= total / 100 { return none }
  if now >= @next_routine_reading { return :routine }
  has_leveled_off = [
    (anonymous - @unseen.copies.found, @anonymous_doubt),
    (mapped - @unseen.mappings.found, @mapped_doubt),
  ].any(((doubt, growth)) => {
    min(doubt, room) > total / 32 and not growth.is_climbing(now, trend.least_patience)
  })

  if has_leveled_off and @extra_readings > 0 { :extra } else { none }
}

fn Sampler.start_reading(
  edit self,
  occasion: Occasion,
  members: [Member],
  usages: Map<Id, Usage>,
) -> Reading {
  @extra_readings = match occasion {
    :routine => min(@extra_readings + 1, most_extra_readings)
    :extra => @extra_readings - 1
  }

  var unread = Deque<Member>()
  for member in members {
    if usages.has(member.id) and not member.mirrors_parent { unread.push_back(member) }
  }

  Reading {
    occasion,
    before: usages,
    copied_before: @unseen.copies.found,
    dropped_before: @unseen.mappings.dropped,
    unread,
  }
}

fn Sampler.continue_reading(edit self, take reading: Reading, slice: Duration) {
  reading.go_on(slice)

  // It may never be finished, if all but one of the processes end.
  if reading.occasion == :routine {
    @next_routine_reading = Clock.monotonic() - @start + reading.spent * rest_factor
  }

  @reading = reading
}

// Begins a new ledger from it. `usages` and `balance` are from after the last process was read.
fn Sampler.finish_reading(
  edit self,
  done: Reading,
  members: [Member],
  usages: Map<Id, Usage>,
  balance: Balance,
) -> Balance {
  (start, known) = (@now(), balance.held + @unseen.found())
  @begin(@ledger.renewed(done.found, done.before, usages))
  fresh = @ledger.balance(members, usages)
  @unseen.carry_over(
    fresh,
    known - fresh.held,
    @unseen.copies.found - done.copied_before,
    @unseen.mappings.dropped - done.dropped_before,
  )
  if done.occasion == :routine { @next_routine_reading += (@now() - start) * rest_factor }
  fresh
}

fn Reading.go_on(edit self, slice: Duration) {
  start = Clock.monotonic()
  while @unread.pop_front() is some(member) {
    @found.push(read_regions(member, @before[member.id]))
    if Clock.monotonic() - start >= slice { break }
  }

  @spent += Clock.monotonic() - start
}

// Leaves out those that have ended.
fn usages_of(members: [Member]) -> Map<Id, Usage> {
  var usages = Map<Id, Usage>()
  for member in members {
    if processes.usage(member.id) is some(usage) { usages[member.id] = usage }
  }

  usages
}

// One that a pause couldn't read counts whole, as it would there.
fn read_regions(member: Member, usage: Usage) -> ProcessMemory {
  found = if processes.is_traced(member.id) {
    none
  } else {
    procfs.parse_smaps(processes.smaps(member.id))
  }

  Usage { resident, anonymous, .. } = usage
  regions = match take found {
    some(all) if not all.is_empty() => all
    else => [Region { kind: :unreadable, resident, proportional: resident, anonymous }]
  }

  ProcessMemory { id: member.id, name: member.name, regions }
}
