// Reads the tracker's CSV file. A row with a bad value is kept along with its problem, so that it
// can be listed as rejected.
import csv
import time
import unicode

// Degrees clockwise from the top of the picture. Trackers count from -180 or from 0.
pub type Angle = F64 where -360.0 <= it <= 360.0, "has to be from -360 to 360"
pub type Seconds = F64 where 0.0 < it <= F64.max_value()

pub data Measurement { filmed: Moment, angle: Angle, duration: Seconds }

pub table Problem  | message: Str {
  wrong_cell_count | "the row doesn't have one cell for each column"
  no_dance         | "the dance has no name"
  bad_time         | "the time isn't like 2026-06-21T14:05:09+02:00"
  bad_angle        | "the angle isn't a number from -360 to 360"
  bad_duration     | "the duration isn't a number above 0"
}

pub type Reading = measured(Measurement) | unreadable(Problem)

// A run is known by the line that it starts on. `dance` is empty if that couldn't be read.
pub data Run { line: Int, dance: Text, reading: Reading }

pub type HeaderError = missing_column(Text) | repeated_column(Text)

// The row that starts on this line has a quoted cell with another run inside it.
pub data StrayQuoteError { line: Int }

// Where each column is, and how many there are in all.
data Columns { dance: Size, time: Size, angle: Size, duration: Size, count: Size }

fn find_column(header: [Text], name: Str) -> Size {
  names = header.map(cell => unicode.trim(cell).lower_ascii())
  if names.count(other => other == name) > 1 { fail HeaderError.repeated_column(name) }
  names.find_where(other => other == name) else fail HeaderError.missing_column(name)
}

fn Columns.new(header: [Text]) -> Columns {
  Columns {
    dance: find_column(header, "dance"),
    time: find_column(header, "time"),
    angle: find_column(header, "angle"),
    duration: find_column(header, "duration"),
    count: header.size,
  }
}

// An accent can be typed as part of its letter or after it, and the name is the same either way.
fn dance_name(cell: Str) -> Text {
  if cell.is_blank() { "" } else { unicode.nfc(unicode.trim(cell)) }
}

fn parse_angle(text: Str) -> Angle? { Angle.of(try text.to_float()) }
fn parse_seconds(text: Str) -> Seconds? { Seconds.of(try text.to_float()) }

fn Columns.reading(self, cells: [Text]) -> Reading {
  if cells[@dance].is_blank() { return :unreadable(:no_dance) }
  filmed = time.parse(unicode.trim(cells[@time])) else return :unreadable(:bad_time)
  angle = parse_angle(unicode.trim(cells[@angle])) else return :unreadable(:bad_angle)
  duration = parse_seconds(unicode.trim(cells[@duration])) else return :unreadable(:bad_duration)
  :measured(Measurement { filmed, angle, duration })
}

fn Columns.run(self, line: Int, cells: [Text]) -> Run {
  // The cells may have shifted, so even the dance's name can't be trusted.
  if cells.size != @count {
    return Run { line, dance: "", reading: :unreadable(:wrong_cell_count) }
  }

  Run { line, dance: dance_name(cells[@dance]), reading: @reading(cells) }
}

// Either sign will do, since a stray quote may stand in place of one value.
fn Columns.looks_like_run(self, line: Str) -> Bool {
  cells = line.split(',').map(cell => unicode.trim(cell))
  time.parse(cells.get(@time) else "") is not none
    or [@angle, @duration].all(column => cells.get(column)?.to_float() is not none)
}

// Two stray quotes, such as ditto marks, are valid CSV: they make one cell of all that's between
// them. This counts the runs that a person would see on the lines of such a row.
fn Columns.runs_in_joined_lines(self, cells: [Text]) -> Int {
  if not cells.any(cell => cell.has('\n')) { return 0 }
  cells.join(",").lines().count(line => @looks_like_run(line))
}

// Returns a run for each row after the header, apart from rows that have nothing in them.
pub fn parse(text: Str) -> List<Run> {
  var reader = csv.reader(text, ',')
  if not reader.next() { fail HeaderError.missing_column("dance") }
  columns = Columns(reader.row)
  if columns.runs_in_joined_lines(reader.row) > 0 { fail StrayQuoteError { line: reader.line } }

  var runs = List<Run>()
  while reader.next() {
    if reader.row.all(cell => cell.is_blank()) { continue }
    if columns.runs_in_joined_lines(reader.row) > 1 { fail StrayQuoteError { line: reader.line } }
    runs.push(columns.run(reader.line, reader.row))
  }

  runs
}
