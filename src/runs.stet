// Reads the tracker's CSV file. A row with a bad value is kept along with its problem, so that it
// can be listed as rejected.
import csv
import time
import unicode
import ./byte_order_marks
import ./headers { Columns, HeaderError, NamesFound, name_in }
import ./joins

// Degrees clockwise from the top of the picture. Trackers count from -180 or from 0.
pub type Angle = F64 where -360.0 <= it <= 360.0, "has to be from -360 to 360"
pub type Seconds = F64 where 0.0 < it <= F64.max_value()

pub data Measurement { filmed: Moment, angle: Angle, duration: Seconds }

pub table Problem  | message: Str {
  wrong_cell_count | "the row doesn't have one cell for each column"
  no_dance         | "the dance has no name"
  bad_time         | "the time isn't like 2026-06-21T14:05:09+02:00"
  bad_angle        | "the angle isn't a number from -360 to 360"
  bad_duration     | "the duration isn't a number above 0"
}

pub type Reading = measured(Measurement) | unreadable(Problem)

// A run is known by the line that it starts on. `dance` is empty if that couldn't be read.
pub data Run { line: Int, dance: Text, reading: Reading }

// The row that starts on this line has a quoted cell with another run inside it.
pub data StrayQuoteError { line: Int }

// The row that starts on this line has quoting that breaks on a later one.
pub data BrokenRowError { line: Int, reason: csv.ParseError }

// An accent can be typed as part of its letter or after it, and the name is the same either way.
fn dance_name(cell: Str) -> Text {
  if cell.is_blank() { "" } else { unicode.nfc(unicode.trim(cell)) }
}

fn parse_angle(text: Str) -> Angle? { Angle.of(try text.to_float()) }
fn parse_seconds(text: Str) -> Seconds? { Seconds.of(try text.to_float()) }

pub fn read_values(columns: Columns, cells: [Text]) -> Reading {
  if cells[columns.dance].is_blank() { return :unreadable(:no_dance) }
  filmed = time.parse(unicode.trim(cells[columns.time])) else return :unreadable(:bad_time)
  angle = parse_angle(unicode.trim(cells[columns.angle])) else return :unreadable(:bad_angle)
  duration =
    parse_seconds(unicode.trim(cells[columns.duration])) else return :unreadable(:bad_duration)
  :measured(Measurement { filmed, angle, duration })
}

fn read_run(columns: Columns, line: Int, cells: [Text]) -> Run {
  // The cells may have shifted, so even the dance's name can't be trusted.
  if cells.size != columns.count {
    return Run { line, dance: "", reading: :unreadable(:wrong_cell_count) }
  }

  Run { line, dance: dance_name(cells[columns.dance]), reading: read_values(columns, cells) }
}

// Two stray quotes, such as ditto marks, are valid CSV: they make one cell of all that's between
// them. This returns the cells that a person would see on each line of such a row. Any other cell
// stays whole, even if it has commas.
fn lines_without_quotes(cells: [Str]) -> List<List<Str>> {
  var lines = List<List<Str>>(), line = List<Str>()
  for cell in cells {
    if not cell.has('\n') {
      line.push(cell)
      continue
    }

    var rest = cell
    loop {
      (part, after) = rest.cut('\n')
      for piece in part.split(',') { line.push(piece) }
      rest = after else break
      lines.push(replace(edit line, []))
    }
  }

  lines.push(line)
  lines
}

// Either sign will do, since a stray quote may stand in place of one value.
fn looks_like_run(columns: Columns, cells: [Str]) -> Bool {
  time.parse(unicode.trim(cells.get(columns.time) else "")) is not none
    or [columns.angle, columns.duration].all(
      column => unicode.trim(cells.get(column) else "").to_float() is not none
    )
}

// A ditto mark is a whole cell, so a comma or a line break comes after one and before the next.
fn is_between_ditto_marks(cell: Str) -> Bool {
  cell.has('\n') and cell[0] is ',' | '\r' | '\n' and cell[cell.size - 1] is ',' | '\n'
}

// Rows that were swallowed leave commas in the cell, or else a row that isn't full: one that
// doesn't have one cell for each column.
fn may_hide_rows(cell: Str, is_in_full_row: Bool) -> Bool {
  cell.has('\n') and (cell.has(',') or not is_in_full_row)
}

// Whether a row that isn't a header has swallowed another. README.md gives this test.
fn run_hides_row(above: Columns, start: Int, cells: [Text]) -> Bool {
  is_full = cells.size == above.count
  first = cells.find_where(cell => may_hide_rows(cell, is_full)) else return false
  if cells.any(cell => may_hide_rows(cell, is_full) and is_between_ditto_marks(cell)) {
    return true
  }

  // In a full row, a plain remark stays one cell. The values after a closing quote are the row's
  // own, though they may fall under the time, or the angle and the duration, on their line.
  judged = List.filled_by(cells.size, index => {
    cell = cells[index][..]
    is_own = is_full and not may_hide_rows(cell, is_full) and (index > first or cell.has('\n'))
    if is_own { cell[..0] } else { cell }
  })

  var columns = above, run_count = 0, full_count = 0
  for line in lines_without_quotes(judged) {
    if looks_like_run(columns, line) {
      run_count += 1
    } else if NamesFound(line.filter_map(name_in)) is :all_four {
      columns = Columns(start, line)
      continue
    }

    if line.size == columns.count { full_count += 1 }
  }

  run_count > 1 or full_count > 1
}

// Whether the header of these columns has swallowed a row, above it or below. The columns of the
// file above play no part, so that a header that can be read alone can also be joined.
fn header_hides_row(columns: Columns, cells: [Text]) -> Bool {
  if not cells.any(cell => cell.has('\n')) { return false }
  cells.any(is_between_ditto_marks)
    or lines_without_quotes(cells.map(cell => cell[..]))
      .any(line => looks_like_run(columns, line) or line.any(joins.starts_with_time))
}

fn next_row(edit reader: csv.Reader) -> Bool {
  reader.next() catch reason {
    if reason.line > reader.line { fail BrokenRowError { line: reader.line, reason } }
    fail reason
  }
}

fn read_header(line: Int, cells: [Text]) -> Columns {
  columns = Columns(line, cells)
  if header_hides_row(columns, cells) { fail StrayQuoteError { line } }
  columns
}

// Returns a run for each row, apart from headers and rows that have nothing in them. A run is read
// by the nearest header above it, since files may have been joined.
pub fn parse(text: Str) -> List<Run> {
  unmarked = byte_order_marks.drop_before_headers(text)
  var reader = csv.reader(unmarked, ',')
  if not next_row(edit reader) {
    fail HeaderError { line: 1, problem: :missing_column(:dance) }
  }

  var columns = read_header(reader.line, reader.row), runs = List<Run>()
  while next_row(edit reader) {
    line = reader.line
    cells = reader.row
    names = NamesFound(cells.filter_map(name_in))
    if names is :all_four {
      if joins.is_row_and_header(reader) { fail HeaderError { line, problem: :joined_to_row } }

      columns = read_header(line, cells)
      continue
    }

    // A misspelled header can't pass for a run, or the rows below would get the wrong columns.
    run = read_run(columns, line, cells)
    if run.reading is :unreadable(_) and names is :all_but(name) {
      if joins.is_run_and_heading(columns, cells, name) {
        fail HeaderError { line, problem: :joined_to_row }
      }

      fail HeaderError { line, problem: :missing_column(name) }
    }

    if run_hides_row(columns, line, cells) { fail StrayQuoteError { line } }
    if not cells.all(cell => cell.is_blank()) { runs.push(run) }
  }

  runs
}
