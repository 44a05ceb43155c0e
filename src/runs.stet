// Reads the tracker's CSV file. A row with a bad value is kept along with its problem, so that it
// can be listed as rejected.
import csv
import time
import unicode
import ./byte_order_marks
import ./headers { Columns, HeaderError, NamesFound, name_in }
import ./joins
import ./stray_quotes { StrayQuoteError }

// Degrees clockwise from the top of the picture. Trackers count from -180 or from 0.
pub type Angle = F64 where -360.0 <= it <= 360.0, "has to be from -360 to 360"
pub type Seconds = F64 where 0.0 < it <= F64.max_value()

pub data Measurement { filmed: Moment, angle: Angle, duration: Seconds }

pub table Problem  | message: Str {
  wrong_cell_count | "the row doesn't have one cell for each column"
  no_dance         | "the dance has no name"
  bad_time         | "the time isn't like 2026-06-21T14:05:09+02:00"
  bad_angle        | "the angle isn't a number from -360 to 360"
  bad_duration     | "the duration isn't a number above 0"
}

pub type Reading = measured(Measurement) | unreadable(Problem)

// A run is known by the line that it starts on. `dance` is empty if that couldn't be read.
pub data Run { line: Int, dance: Text, reading: Reading }

// The row that starts on this line has quoting that breaks on a later one.
pub data BrokenRowError { line: Int, reason: csv.ParseError }

// An accent can be typed as part of its letter or after it, and the name is the same either way.
fn dance_name(cell: Str) -> Text {
  if cell.is_blank() { "" } else { unicode.nfc(unicode.trim(cell)) }
}

fn parse_angle(text: Str) -> Angle? { Angle.of(try text.to_float()) }
fn parse_seconds(text: Str) -> Seconds? { Seconds.of(try text.to_float()) }

pub fn read_values(columns: Columns, cells: [Text]) -> Reading {
  if cells[columns.dance].is_blank() { return :unreadable(:no_dance) }
  filmed = time.parse(unicode.trim(cells[columns.time])) else return :unreadable(:bad_time)
  angle = parse_angle(unicode.trim(cells[columns.angle])) else return :unreadable(:bad_angle)
  duration =
    parse_seconds(unicode.trim(cells[columns.duration])) else return :unreadable(:bad_duration)
  :measured(Measurement { filmed, angle, duration })
}

fn read_run(columns: Columns, line: Int, cells: [Text]) -> Run {
  // The cells may have shifted, so even the dance's name can't be trusted.
  if cells.size != columns.count {
    return Run { line, dance: "", reading: :unreadable(:wrong_cell_count) }
  }

  Run { line, dance: dance_name(cells[columns.dance]), reading: read_values(columns, cells) }
}

fn next_row(edit reader: csv.Reader) -> Bool {
  reader.next() catch reason {
    if reason.line > reader.line { fail BrokenRowError { line: reader.line, reason } }
    fail reason
  }
}

fn read_header(line: Int, cells: [Text]) -> Columns {
  columns = Columns(line, cells)
  if stray_quotes.header_hides_row(columns, cells) { fail StrayQuoteError { line } }
  columns
}

// Returns a run for each row, apart from headers and rows that have nothing in them. A run is read
// by the nearest header above it, since files may have been joined.
pub fn parse(text: Str) -> List<Run> {
  unmarked = byte_order_marks.drop_before_headers(text)
  var reader = csv.reader(unmarked, ',')
  if not next_row(edit reader) {
    fail HeaderError { line: 1, problem: :missing_column(:dance) }
  }

  var columns = read_header(reader.line, reader.row), runs = List<Run>()
  while next_row(edit reader) {
    line = reader.line
    cells = reader.row
    names = NamesFound(cells.filter_map(name_in))
    if names is :all_four {
      if joins.is_row_and_header(reader) { fail HeaderError { line, problem: :joined_to_row } }

      columns = read_header(line, cells)
      continue
    }

    // A misspelled header can't pass for a run, or the rows below would get the wrong columns.
    run = read_run(columns, line, cells)
    if run.reading is :unreadable(_) and names is :all_but(name) {
      if joins.is_run_and_heading(columns, cells, name) {
        fail HeaderError { line, problem: :joined_to_row }
      }

      fail HeaderError { line, problem: :missing_column(name) }
    }

    if stray_quotes.run_hides_row(columns, line, cells) { fail StrayQuoteError { line } }
    if not cells.all(cell => cell.is_blank()) { runs.push(run) }
  }

  runs
}
