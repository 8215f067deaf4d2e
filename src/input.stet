// Follows how far the command has got through its input file.
import io
import ./processes { Member }

// In thousandths of the file.
pub type Position = Int where 0 <= it <= 1000

// Where a run is in its work. This means the same in a slower run, or on a larger input. With no
// input, the position is always 0, and so `dwell` is the time since the start.
pub data Place {
  position: Position = 0,
  // How long it has been at that position.
  dwell: Duration = 0s,
}

pub data InputFile { inode: Int, size: Size }

pub fn InputFile.find(path: Path) -> InputFile {
  stat = io.stat(path) else fail io.error(path, :missing)
  if stat.kind == :folder { fail io.error(path, :is_folder) }
  if stat.kind != :file { fail io.error(path, :not_file) }
  InputFile { inode: stat.inode, size: Size(stat.size) }
}

// Looking means reading a file for each descriptor, so it's done less often than sampling.
const least_interval = 10ms

pub type Tracker {
  file: InputFile?,
  // Whether any process has been seen with the file open.
  pub readonly was_seen: Bool = false,
  position: Position = 0,
  moved_at: Duration = 0s,
  next_look: Duration = 0s,
}

pub fn Tracker.new(file: InputFile?) -> Tracker { Tracker { file } }

pub fn Tracker.place(edit self, time: Duration, members: [Member]) -> Place {
  if @file is some(file) and time >= @next_look {
    start = Clock.monotonic()
    offsets = members.flat_map(member => processes.offsets(member.id, file.inode))
    @next_look = time + max(least_interval, (Clock.monotonic() - start) * 10)
    @note(time, offsets.max().map(offset => position_of(offset, file.size)))
  }

  Place { position: @position, dwell: time - @moved_at }
}

// A file that was open and now isn't has been dealt with.
fn Tracker.note(edit self, time: Duration, seen: Position?) {
  @was_seen = @was_seen or seen is not none
  position = seen else (if @was_seen { 1000 } else { 0 })
  if position != @position { @moved_at = time }
  @position = position
}

// An offset can be past the end, after a seek or if the file has grown.
fn position_of(offset: Size, size: Size) -> Position {
  if offset >= size { 1000 } else { Position(i128(offset) * 1000 / size) }
}
