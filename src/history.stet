// Keeps the curves of a command's earlier runs in a file.
import codec
import io
import json { Json }
import settings
import sha256
import time
import ./curve { Point }
import ./forecast { EarlierRun, Forecast }
import ./input { Place, Position }
import ./snapshot { Count }

// For each count, one run is kept for each size of input, and this many sizes.
const max_runs = 8

data Saved { runs: List<SavedRun> }

data SavedRun {
  count: Count = :resident,
  input_bytes: Size,
  usual_bytes: Size,
  plateau_bytes: Size = 0,
  curve: List<SavedPoint>,
}

data SavedPoint {
  time_ms: time.Milliseconds,
  bytes: Size,
  position: Position,
  dwell_ms: time.Milliseconds,
}

Saved is Json { is_saved = true }

pub data Damaged { file: Text }

Damaged is Shown {
  fn text(self) -> LogLine { "{@file} isn't a history that this version can read" }
}

// Oldest first. A damaged file is an error, so that it's never mistaken for none and overwritten.
pub fn load(file: Path) -> List<EarlierRun> {
  contents = io.read(file) catch io.Error { reason: :missing, .. } { return [] }
  decode(file, contents).runs.map(run => EarlierRun {
    count: run.count,
    input_size: run.input_bytes,
    usual: run.usual_bytes,
    plateau: run.plateau_bytes,
    curve: run.curve.map(point => Point {
      time: point.time_ms,
      bytes: point.bytes,
      place: Place { position: point.position, dwell: point.dwell_ms },
    }),
  })
}

// Other runs may have saved theirs since this one began, so the file is read again.
pub fn add(file: Path, run: EarlierRun) {
  added = SavedRun {
    count: run.count,
    input_bytes: run.input_size,
    usual_bytes: run.usual,
    plateau_bytes: run.plateau,
    curve: run.curve.map(point => SavedPoint {
      time_ms: point.time.round_down(1ms),
      bytes: point.bytes,
      position: point.place.position,
      dwell_ms: point.place.dwell.round_down(1ms),
    }),
  }

  io.update(file, contents => {
    json.encode(Saved { runs: with_added(decode(file, contents else []).runs, added) }).into_bytes()
  })
}

fn with_added(runs: [SavedRun], added: SavedRun) -> List<SavedRun> {
  // Saving a run never drops one of the other count.
  claim every run in runs { run.count == added.count or result.has(run) }
  claim result.has(added)

  var alike =
    runs.filter(kept => kept.count == added.count and kept.input_bytes != added.input_bytes)
  alike.push(added)
  runs.filter(kept => kept.count != added.count) + alike.last_items(max_runs)
}

fn decode(file: Path, contents: [u8]) -> Saved {
  if contents.is_empty() { return Saved { runs: [] } }
  json.decode_saved<Saved>(contents) catch _ { fail Damaged { file: "{file}" } }
}

// A run that failed early says little about the peak, but one that ran out of memory says a lot.
pub fn is_worth_keeping(run: EarlierRun, has_succeeded: Bool, expected: Forecast?) -> Bool {
  has_succeeded or run.height() >= (expected?.height else 0) / 10 * 9
}

// The file for this command in the user's state folder, or none if they have no home.
pub fn default_file(words: [Text], input_name: Str?) -> Path? {
  folder = try (settings.path("XDG_STATE_HOME/peak") else settings.path("HOME/.local/state/peak"))
  io.make_private_folders(folder)
  working_folder = io.real_path(".")
  "{folder}/{job_key(working_folder, words, input_name)}.json"
}

// Two runs are the same job if they have the same folder and words, apart from the files that are
// named after the input, as north.tif is after north.dem. It's a hash, as words can be secrets.
fn job_key(folder: Str, words: [Text], input_name: Str?) -> Text {
  var job = copy folder
  for at, word in words {
    is_named_after_input = at > 0 and input_name is some(name) and stem(word) == stem(name)
    job += if is_named_after_input { "\0*" } else { "\0={word}" }
  }

  codec.hex(sha256.sha256(job)[..12])
}

// "--out=maps/north.tif" has the stem "north".
fn stem(word: Str) -> Str { (word.split_in(ascii_set("/=")).last() else "").cut('.').0 }
