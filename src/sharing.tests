// These compare the count with a model that knows which pages are the same.
import ./fakes { id_of }
import ./snapshot { Kind }

const page = 4096

// A run of pages. File 0 is anonymous memory, whose numbers say nothing about its addresses.
data Mapping { file: Int, first: Int, length: Int, untouched: List<Int> = [] }

fn Mapping.pages(self) -> List<(Int, Int)> {
  all = List.filled_by(@length, at => (@file, @first + at))
  all.filter(((_, number)) => not @untouched.has(number))
}

fn pages_of(programs: [List<Mapping>]) -> List<(Int, Int)> {
  programs.flat_map(own => own.flat_map(mapping => mapping.pages()))
}

// What Linux would show of `mine`, while `outside` is mapped too.
fn reading(mine: [List<Mapping>], outside: [List<Mapping>] = []) -> List<ProcessMemory> {
  var users = Map<(Int, Int), Int>()
  for each_page in pages_of(mine) + pages_of(outside) { users.increment(each_page) }
  List.filled_by(mine.size, process => ProcessMemory {
    id: id_of(100 + process),
    name: "job",
    regions: List.filled_by(mine[process].size, at => {
      mapping = mine[process][at]
      pages = mapping.pages()
      start = u64((at + 1) << 30)
      kind: Kind = if mapping.file == 0 { :anonymous } else { :file }
      Region {
        kind,
        start,
        end: start + u64(mapping.length * page),
        file: if kind == :file {
          FileId { device: "fe:00", inode: u64(mapping.file) }
        } else {
          FileId {}
        },
        offset: if kind == :file { u64(mapping.first * page) } else { 0 },
        resident: Size(pages.size * page),
        proportional: Size(pages.sum(one => page / users[one])),
        shared: Size(pages.count(one => users[one] > 1) * page),
      }
    }),
  })
}

fn pages_counted(mine: [List<Mapping>], outside: [List<Mapping>] = []) -> List<Int> {
  count_once(reading(mine, outside)).map(process => (process.counted() + page / 2) / page)
}

fn anonymous(first: Int, length: Int) -> Mapping { Mapping { file: 0, first, length } }

fn mapped(file: Int, first: Int, length: Int) -> Mapping { Mapping { file, first, length } }

test "an inherited page is divided among its users, and an overwritten one is its own" {
  grid = anonymous(0, 120)
  expect pages_counted([[grid], [grid], [grid]]) == [40, 40, 40]
  expect pages_counted([[grid], [anonymous(0, 60), anonymous(500, 60)]]) == [90, 90]
}

test "two pools each count their own grid" {
  (north, south) = (anonymous(0, 100), anonymous(100, 60))
  expect pages_counted([[north], [north], [south], [south]]) == [50, 50, 30, 30]
}

test "programs outside the command take nothing from a file that one process has whole" {
  file = mapped(1, 0, 100)
  mine: List<List<Mapping>> = [[file, anonymous(0, 10)], [file, anonymous(10, 30)]]
  expect pages_counted(mine, [[file], [file]]) == [60, 80]
}

test "a page that's mapped twice counts once, but never below the largest resident total" {
  ring = mapped(1, 0, 50)
  expect pages_counted([[ring, ring], [anonymous(0, 200)]]) == [50, 200]
  expect pages_counted([[ring, ring]]) == [100]
}

// A file, a first page, a length and a choice of pages to leave untouched.
type Drawn = List<(u8, u8, u8, u8)> where it.size <= 4
type Programs = List<Drawn> where it.size <= 4

fn mappings_of(drawn: Drawn) -> List<Mapping> {
  var own = List<Mapping>()
  for (file, first, length, holes) in drawn {
    var untouched = List.filled_by(8, at => at).filter(at => (holes >> at) & 1 == 1)

    // No process has an anonymous page twice.
    if file % 3 == 0 {
      untouched.extend(pages_of([copy own]).filter(one => one.0 == 0).map(one => one.1))
    }

    own.push(Mapping { file: file % 3, first: first % 8, length: length % 8 + 1, untouched })
  }

  own
}

test "no page counts twice, and with no outsider every page counts" (
  drawn: Programs,
  drawn_outside: Programs,
) {
  mine = drawn.map(own => mappings_of(own))
  outside = each(drawn_outside.map(own => mappings_of(own)), [])
  counted = count_once(reading(mine, outside))
  total = counted.sum(process => process.counted())
  largest = mine.map(own => pages_of([copy own]).size * page).max() else 0
  whole = max(Set.of(pages_of(mine)).keys().size * page, largest)
  expect largest <= total <= whole

  // Each share of a page loses less than a byte to rounding.
  if outside.is_empty() { expect total >= whole - pages_of(mine).size }
  for process in counted {
    for region in process.regions {
      expect region.proportional <= region.counted() <= region.resident
      if mine.size == 1 { expect region.counted() == region.resident }
    }
  }
}
