// Words the report.
import printf
import unicode
import ./chart { Chart }
import ./command { Ending }
import ./comparison { Row }
import ./findings { Companion, Findings }
import ./forecast { Forecast }
import ./programs { Programs }
import ./snapshot { Count, Snapshot, bytes_in }
import ./watch { Capture, Record }

pub data Run {
  command_line: Text,
  ending: Ending,
  allowance: Size,
  count: Count,
  expected: Forecast? = none,
  record: Record,
}

// Lists at most `top` processes and regions.
pub fn text(run: Run, top: Size) -> Text {
  // The report gives the total of the highest capture, and by how much the kernel's mark beats it.
  claim every capture in run.record.captures {
    if is_highest(capture, run.record.captures) {
      total = capture.snapshot.total()
      result.contains(highest_words(total))
        and if run.record.kernel_mark > total {
          result.contains(missed_words(run.record.kernel_mark - total))
        }
    }
  }

  claim if run.record.captures.is_empty() and run.record.kernel_mark > 0 {
    result.contains(missed_words(run.record.kernel_mark))
  }

  // The tables' first column is that capture, and their second is one whole capture, or empty.
  claim before comparison.compare(first, second, _, _) {
    captures = run.record.captures
    (any capture in captures {
      identical(capture.snapshot, first) and is_highest(capture, captures)
    })
      and (second.processes.is_empty()
        or any capture in captures { identical(capture.snapshot, second) })
  }

  record = run.record
  found = findings.find(record.captures, record.kernel_mark)
  beside: Companion = match found.highest {
    some(highest) => findings.companion(record.captures, highest, record.levels.usual())
    none => :nothing
  }

  var sections = List<Text>()
  sections.push(heading(run))
  sections.push(picture(record, found, beside))
  sections.push(moments(record, found, beside) + what_was_missed(record, found))
  if found.highest is some(highest) { sections.push(tables(highest, beside, run.count, top)) }
  sections.join("\n")
}

spec fn is_highest(capture: Capture, captures: [Capture]) -> Bool {
  every other in captures { bytes_in(other.snapshot) <= bytes_in(capture.snapshot) }
}

// Only the claims use these two, so that a slip in the report's own wording can't change them.
fn highest_words(bytes: Int) -> Text {
  "Highest capture (H): {printf.format_size(bytes, :binary)} at "
}

fn missed_words(bytes: Int) -> Text { "Missed: {printf.format_size(bytes, :binary)} (" }

fn size(bytes: Int) -> Text { printf.format_size(bytes, :binary) }

fn seconds(time: Duration) -> Text { "{time.float_seconds().to_fixed(2)} s" }

fn milliseconds(time: Duration) -> Text { "{(time.float_seconds() * 1000.0).to_fixed(1)} ms" }

fn heading(run: Run) -> Text {
  ending = match run.ending {
    :exited(code) => "exited with {code}"
    :killed(signal) => "was killed by signal {signal}"
  }

  samples = run.record.samples.with_noun("time", "times")
  "peak: {printf.replace_control_chars(run.command_line.replace("\n", " "))}\n"
    + "It ran for {seconds(run.record.length)}, was sampled {samples}, and {ending}.\n"
    + aim(run.expected)
    + pauses(run.record, run.allowance)
}

fn aim(expected: Forecast?) -> Text {
  known = expected else return "There was no earlier run to aim by.\n"
  if known.is_exact {
    return "Aimed by an earlier run, at a peak of {size(known.height)}.\n"
  }

  "Aimed by an earlier run on an input of another size, at a peak of about {size(known.height)}.\n"
}

fn pauses(record: Record, allowance: Size) -> Text {
  var line = "Pauses: {record.pauses.size} of {allowance} allowed"
  if record.pauses.max() is some(longest) {
    var whole = 0s
    for length in record.pauses { whole += length }
    line += ", {milliseconds(whole)} in all, and {milliseconds(longest)} at the longest"
  }

  spoiled = record.pauses.size - record.captures.size
  if spoiled > 0 {
    line += ". {spoiled} gave no reading, as the processes ended or didn't hold still"
  }

  line + ".\n"
}

fn picture(record: Record, found: Findings, beside: Companion) -> Text {
  var symbols = List<(Duration, Str)>()
  for capture in record.captures { symbols.push((capture.time, "+")) }
  if beside is :typical(capture) { symbols.push((capture.time, "T")) }
  if found.highest is some(capture) { symbols.push((capture.time, "H")) }

  drawn = Chart.new(record.curve.points, record.length)
  var lines = ""
  for at, line in drawn.lines() {
    scale = if at == 0 { size(drawn.top) } else { "" }
    lines += "{scale.pad_start(10)} │{line.trim_end()}\n"
  }

  lines + "{"".pad_start(10)} └{drawn.axis(symbols)} {seconds(record.length)}\n"
}

fn moment(capture: Capture, record: Record) -> Text {
  when = "{size(capture.snapshot.total())} at {seconds(capture.time)}"
  if record.was_input_seen {
    "{when}, {capture.place.position / 10}% through the input"
  } else {
    when
  }
}

fn moments(record: Record, found: Findings, beside: Companion) -> Text {
  claim if found.highest is some(capture) {
    result.starts_with(highest_words(capture.snapshot.total()))
  }

  highest = found.highest else return "Nothing was captured.\n"
  usual = size(record.levels.usual())
  "Highest capture (H): {moment(highest, record)}.\n" + match beside {
    :typical(capture) => "Typical capture (T): {moment(capture, record)}.\n"
    :highest_is_typical => "That's also typical: the usual level was {usual}.\n"
    :nearest(capture) => "No capture is typical of the usual level, {usual}. The nearest other: {moment(capture, record)}.\n"
    :nothing => "No capture is typical of the usual level, {usual}.\n"
  }
}

fn what_was_missed(record: Record, found: Findings) -> Text {
  claim if record.kernel_mark > 0 and found.missed is some(bytes) {
    result.contains(missed_words(bytes))
  }

  mark = record.kernel_mark
  if mark == 0 {
    return "The kernel gave no high-water mark, as the command ended too soon.\n"
  }

  owner = if record.mark_owner is some(name) {
    ", in {printf.replace_control_chars(name)}"
  } else {
    ""
  }

  var lines = "Kernel's high-water mark: {size(mark)}{owner}. " + match found.missed {
    some(bytes) => "Missed: {size(bytes)} ({(F64(bytes) * 100.0 / F64(mark)).to_fixed(1)}%).\n"
    none => "It doesn't beat the capture.\n"
  }

  if found.missed is none and found.highest is some(highest) {
    largest = highest.snapshot.processes.map(process => process.resident()).max() else 0
    if largest < mark - mark / 10 {
      lines += "That process peaked at another moment: none in the capture is over {size(largest)}.\n"
    }
  }

  // The mark is of one process, so several together may have gone higher than it shows.
  known = max(mark, found.highest?.snapshot.quick_total else 0)
  if record.curve.points.max_by(point => point.bytes) is some(top)
      and top.bytes > known + known / 50 {
    lines += "Between captures, the processes together reached about {size(top.bytes)} at {seconds(top.time)}.\n"
  }

  lines
}

fn tables(highest: Capture, beside: Companion, count: Count, top: Size) -> Text {
  (title, other): (Str?, Snapshot) = match beside {
    :typical(capture) => (some("Typical"), copy capture.snapshot)
    :nearest(capture) => (some("Other"), copy capture.snapshot)
    :highest_is_typical | :nothing => (none, Snapshot { processes: [], quick_total: 0 })
  }

  compared = comparison.compare(highest.snapshot, other, count, top)
  var processes = copy compared.processes
  processes.push(Row { label: "total", highest: highest.snapshot.total(), other: other.total() })

  if highest.snapshot.processes.size > 1 or other.processes.size > 1 {
    processes.push(other_total(highest.snapshot, other, count))
  }

  var cells = List<List<Text>>()
  for (name, rows) in [
    ("Processes", processes),
    ("Kinds", compared.kinds),
    ("Regions", compared.regions),
  ] {
    if not cells.is_empty() { cells.push([]) }
    cells.push(
      if title is some(shown) { ["Highest", shown, "Change", name] } else { ["Highest", name] }
    )
    for row in rows { cells.push(row_cells(row, has_other: title is not none)) }
  }

  alignments: List<unicode.Align> = if title is none { [:right] } else { [:right, :right, :right] }
  unicode.format_table(cells, alignments)
}

// The total by the way of counting that the tables don't use.
fn other_total(highest: Snapshot, other: Snapshot, count: Count) -> Row {
  match count {
    :once => Row {
      label: "total, counting shared pages in every process",
      highest: highest.resident(),
      other: other.resident(),
    }
    :resident => Row {
      label: "total, dividing each shared page among its users",
      highest: highest.proportional(),
      other: other.proportional(),
    }
  }
}

// The label comes last, since a path can be long.
fn row_cells(row: Row, has_other: Bool) -> List<Text> {
  if not has_other { return [cell(row.highest), row.label] }
  change = row.highest - row.other
  sign = if change > 0 { "+" } else if change < 0 { "-" } else { "" }
  [cell(row.highest), cell(row.other), "{sign}{cell(change.abs())}", row.label]
}

fn cell(bytes: Int) -> Text {
  if bytes == 0 { "-" } else { size(bytes) }
}

// A line for each of the `top` largest programs, and then one for the rest.
pub fn program_list(sampled: Programs, top: Size) -> Text {
  // Each line has a single program's figure, even the one for the rest.
  claim before peak_row(_, bytes) {
    any _, peak in sampled.peaks { peak.mark == bytes }
  }

  ranked = sampled.ranked()
  if ranked.is_empty() { return "No program was sampled.\n" }
  var rows = ranked.first_items(top).map(peak => peak_row("{peak.name} ({peak.pid})", peak.mark))

  // The rest peaked at different moments, so they aren't added up as a table's are.
  if ranked.get(top) is some(highest_other) {
    rows.push(peak_row((ranked.size - top).with_noun("other", "others"), highest_other.mark))
  }

  // As a table of one column, it prints a name just as Processes does.
  unicode.format_table(rows, [])
}

fn peak_row(label: Str, bytes: Int) -> List<Text> { ["{label} peaked at {size(bytes)}."] }
