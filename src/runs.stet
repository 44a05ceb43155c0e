// Reads the tracker's CSV file. A row with a bad value is kept along with its problem, so that it
// can be listed as rejected.
import csv
import time
import unicode

// Degrees clockwise from the top of the picture. Trackers count from -180 or from 0.
pub type Angle = F64 where -360.0 <= it <= 360.0, "has to be from -360 to 360"
pub type Seconds = F64 where 0.0 < it <= F64.max_value()

pub data Measurement { filmed: Moment, angle: Angle, duration: Seconds }

pub table Problem  | message: Str {
  wrong_cell_count | "the row doesn't have one cell for each column"
  no_dance         | "the dance has no name"
  bad_time         | "the time isn't like 2026-06-21T14:05:09+02:00"
  bad_angle        | "the angle isn't a number from -360 to 360"
  bad_duration     | "the duration isn't a number above 0"
}

pub type Reading = measured(Measurement) | unreadable(Problem)

// A run is known by the line that it starts on. `dance` is empty if that couldn't be read.
pub data Run { line: Int, dance: Text, reading: Reading }

pub type HeaderError = missing_column(Text) | repeated_column(Text)

// The row that starts on this line has a quoted cell with another run inside it.
pub data StrayQuoteError { line: Int }

// Where each column is, and how many there are in all.
data Columns { dance: Size, time: Size, angle: Size, duration: Size, count: Size }

const byte_order_mark = "\u{feff}"

fn is_heading(cell: Str, name: Str) -> Bool { unicode.trim(cell).equals_no_case_ascii(name) }

fn find_column(header: [Text], name: Str) -> Size {
  if header.count(cell => is_heading(cell, name)) > 1 { fail HeaderError.repeated_column(name) }
  header.find_where(cell => is_heading(cell, name)) else fail HeaderError.missing_column(name)
}

fn Columns.new(header: [Text]) -> Columns {
  Columns {
    dance: find_column(header, "dance"),
    time: find_column(header, "time"),
    angle: find_column(header, "angle"),
    duration: find_column(header, "duration"),
    count: header.size,
  }
}

// Returns the columns that a later row names, or none if it isn't a header.
fn later_header(cells: [Text]) -> Columns? {
  first = (try cells.first()).trim_prefix(byte_order_mark)
  for name in ["dance", "time", "angle", "duration"] {
    if not (is_heading(first, name) or cells[1..].any(cell => is_heading(cell, name))) {
      return none
    }
  }

  Columns([first] + cells[1..])
}

fn starts_with_header(text: Str) -> Bool {
  var reader = csv.reader(text, ',')
  (reader.next() catch _ { false }) and later_header(reader.row) is not none
}

// The CSV reader skips a byte order mark only at the start of its text. Anywhere else, it takes a
// quote after the mark for broken quoting.
fn without_marks_before_headers(text: Str) -> Text {
  var kept = "", rest = text
  while rest.cut_text("\n{byte_order_mark}") is (before, some(after)) {
    kept.add(before)
    kept.add(if starts_with_header(after) { "\n" } else { "\n{byte_order_mark}" })
    rest = after
  }

  kept.add(rest)
  kept
}

// An accent can be typed as part of its letter or after it, and the name is the same either way.
fn dance_name(cell: Str) -> Text {
  if cell.is_blank() { "" } else { unicode.nfc(unicode.trim(cell)) }
}

fn parse_angle(text: Str) -> Angle? { Angle.of(try text.to_float()) }
fn parse_seconds(text: Str) -> Seconds? { Seconds.of(try text.to_float()) }

fn Columns.reading(self, cells: [Text]) -> Reading {
  if cells[@dance].is_blank() { return :unreadable(:no_dance) }
  filmed = time.parse(unicode.trim(cells[@time])) else return :unreadable(:bad_time)
  angle = parse_angle(unicode.trim(cells[@angle])) else return :unreadable(:bad_angle)
  duration = parse_seconds(unicode.trim(cells[@duration])) else return :unreadable(:bad_duration)
  :measured(Measurement { filmed, angle, duration })
}

fn Columns.run(self, line: Int, cells: [Text]) -> Run {
  // The cells may have shifted, so even the dance's name can't be trusted.
  if cells.size != @count {
    return Run { line, dance: "", reading: :unreadable(:wrong_cell_count) }
  }

  Run { line, dance: dance_name(cells[@dance]), reading: @reading(cells) }
}

// Either sign will do, since a stray quote may stand in place of one value.
fn Columns.looks_like_run(self, line: Str) -> Bool {
  cells = line.split(',').map(cell => unicode.trim(cell))
  time.parse(cells.get(@time) else "") is not none
    or [@angle, @duration].all(column => cells.get(column)?.to_float() is not none)
}

// Two stray quotes, such as ditto marks, are valid CSV: they make one cell of all that's between
// them. This counts the runs that a person would see on the lines of such a row. If one of those
// lines is a header, the rest are judged by its columns.
fn Columns.runs_in_joined_lines(self, cells: [Text]) -> Int {
  if not cells.any(cell => cell.has('\n')) { return 0 }
  var columns = self, count = 0
  for line in cells.join(",").lines() {
    if columns.looks_like_run(line) {
      count += 1
    } else {
      columns = later_header(line.split(',').map(cell => "{cell}")) else columns
    }
  }

  count
}

// Returns a run for each row, apart from headers and rows that have nothing in them. A run is read
// by the nearest header above it, since files may have been joined.
pub fn parse(text: Str) -> List<Run> {
  unmarked = without_marks_before_headers(text)
  var reader = csv.reader(unmarked, ',')
  if not reader.next() { fail HeaderError.missing_column("dance") }
  var columns = Columns(reader.row)
  if columns.runs_in_joined_lines(reader.row) > 0 { fail StrayQuoteError { line: reader.line } }

  var runs = List<Run>()
  while reader.next() {
    if reader.row.all(cell => cell.is_blank()) { continue }
    if later_header(reader.row) is some(next) {
      // A stray quote can join a header to a run above it, or to one below.
      if [columns, next].any(either => either.runs_in_joined_lines(reader.row) > 0) {
        fail StrayQuoteError { line: reader.line }
      }

      columns = next
      continue
    }

    if columns.runs_in_joined_lines(reader.row) > 1 { fail StrayQuoteError { line: reader.line } }
    runs.push(columns.run(reader.line, reader.row))
  }

  runs
}
