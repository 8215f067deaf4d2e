// Counts each page of a reading once, however many of the command's processes share it.
//
// Linux doesn't say which pages are the same. It divides each among all that map it (PSS), which
// never counts one twice, but gives a share to programs outside the command too. So the shared
// pages of each file, and those of anonymous memory, are then made up to the most that any one
// process has of them.
import ./snapshot { FileId, ProcessMemory, Region }

// No page is in two sources. All anonymous memory is one, since a process can move what it
// inherited to another address.
data Source { file: FileId, is_kernels: Bool }

fn source_of(region: Region) -> Source {
  Source { file: region.file, is_kernels: region.kind == :kernel }
}

// The shared pages of one source, in bytes.
data Pool {
  // The part that Linux gives to the command's regions.
  given: Int = 0,
  // The rest of what those regions have, added up.
  withheld: Int = 0,
  most_in_one_process: Int = 0,
}

spec fn resident_in(regions: [Region]) -> Int { regions.sum(region => region.resident) }

spec fn counted_in(regions: [Region]) -> Int {
  regions.sum(region => region.resident - region.elsewhere)
}

// Whether their total is at least each one's resident total.
pub spec fn covers_each(processes: [ProcessMemory]) -> Bool {
  total = processes.sum(process => counted_in(process.regions))
  every process in processes { resident_in(process.regions) <= total }
}

// Sets each region's `elsewhere`.
pub fn count_once(processes: [ProcessMemory]) -> List<ProcessMemory> {
  claim covers_each(result)
  claim result.size == processes.size
    and every at in 0..processes.size { result[at].is_reading_of(processes[at]) }

  pools = pools_of(processes)
  var divided = processes.map(process => ProcessMemory {
    ..process,
    regions: process.regions.map(region => {
      Region { ..region, elsewhere: pools[source_of(region)].leaves_out(region) }
    }),
  })

  // The shares are rounded down, and a resident total has a page twice if it's mapped twice.
  at = divided.find_max_by(process => process.resident()) else return divided
  total = divided.sum(process => process.counted())
  short = divided[at].resident() - total
  prove total == divided.sum(process => counted_in(process.regions))
  prove every process in divided { 0 <= counted_in(process.regions) }
  prove counted_in(divided[at].regions) <= total
  prove every process in divided { resident_in(process.regions) <= total + short }
  if short > 0 { divided[at] = counting_more(divided[at], short) }
  prove divided.sum(process => counted_in(process.regions)) >= total + short
  divided
}

fn pools_of(processes: [ProcessMemory]) -> Map<Source, Pool> {
  var pools = Map<Source, Pool>()
  for process in processes {
    for source, regions in process.regions.group_by(region => source_of(region)) {
      edit pool = pools.get_or_insert(source, Pool {})
      withheld = regions.sum(region => region.resident - region.proportional)
      pool.given += regions.sum(region => region.shared) - withheld
      pool.withheld += withheld
      pool.most_in_one_process = max(pool.most_in_one_process, distinct_shared(regions))
    }
  }

  pools
}

// The least that the shared pages of one process's regions of one source can come to. It may have
// mapped a part of a file twice.
fn distinct_shared(regions: [Region]) -> Int {
  var distinct: i128 = 0, covered_to: i128 = 0
  for region in regions.sorted_by(each => place_in_source(each)) {
    from = i128(place_in_source(region))
    maybe_counted = min(max(covered_to - from, 0), distinct)
    distinct += max(region.shared - maybe_counted, 0)
    covered_to = max(covered_to, from + region.end - region.start)
  }

  Int(distinct)
}

fn place_in_source(region: Region) -> u64 {
  if region.file == FileId {} { region.start } else { region.offset }
}

// What's made up goes to each region in proportion to what it was short of.
fn Pool.leaves_out(self, region: Region) -> Size {
  withheld = region.resident - region.proportional
  if withheld == 0 { return 0 }
  made_up = max(@most_in_one_process - @given, 0)
  Size(withheld - i128(withheld) * made_up / @withheld)
}

// Counts this many more bytes of its regions, if it has that many that are left out.
fn counting_more(process: ProcessMemory, bytes: Int) -> ProcessMemory {
  require bytes >= 0
  claim result.is_reading_of(process)
  claim resident_in(result.regions) == resident_in(process.regions)
  claim counted_in(result.regions)
    == min(counted_in(process.regions) + bytes, resident_in(process.regions))

  var regions = List<Region>(), left = bytes
  for at, region in process.regions {
    invariant counted_in(regions) + left == counted_in(process.regions[..at]) + bytes
    invariant left == 0 or counted_in(regions) == resident_in(regions)

    taken = min(left, region.elsewhere)
    regions.push(Region { ..region, elsewhere: Size(region.elsewhere - taken) })
    left -= taken
  }

  ProcessMemory { id: process.id, name: process.name, regions }
}
