// Reads the tracker's CSV file, and refuses it if a row could otherwise be lost or misread.
import csv
import ./byte_order_marks
import ./headers { Columns, HeaderError, NamesFound, name_in }
import ./joins
import ./runs { Run }
import ./stray_quotes { StrayQuoteError }

// The row that starts on this line has quoting that breaks on a later one.
pub data BrokenRowError { line: Int, reason: csv.ParseError }

fn next_row(edit rows: csv.Reader) -> Bool {
  rows.next() catch reason {
    if reason.line > rows.line { fail BrokenRowError { line: rows.line, reason } }
    fail reason
  }
}

fn read_header(line: Int, cells: [Text]) -> Columns {
  columns = Columns(line, cells)
  if stray_quotes.header_hides_row(columns, cells) { fail StrayQuoteError { line } }
  columns
}

// Returns a run for each row, apart from headers and rows that have nothing in them. A run is read
// by the nearest header above it, since files may have been joined.
pub fn parse(text: Str) -> List<Run> {
  unmarked = byte_order_marks.drop_before_headers(text)
  var rows = csv.reader(unmarked, ',')
  if not next_row(edit rows) {
    fail HeaderError { line: 1, problem: :missing_column(:dance) }
  }

  var columns = read_header(rows.line, rows.row), found = List<Run>()
  while next_row(edit rows) {
    line = rows.line
    cells = rows.row
    names = NamesFound(cells.filter_map(name_in))
    if names is :all_four {
      if joins.is_row_and_header(rows) { fail HeaderError { line, problem: :joined_to_row } }
      columns = read_header(line, cells)
      continue
    }

    // A misspelled header can't pass for a run, or the rows below would get the wrong columns.
    run = runs.read_run(columns, line, cells)
    if run.reading is :unreadable(_) and names is :all_but(missing) {
      if joins.is_run_and_heading(columns, cells, missing) {
        fail HeaderError { line, problem: :joined_to_row }
      }

      fail HeaderError { line, problem: :missing_column(missing) }
    }

    if stray_quotes.run_hides_row(columns, line, cells) { fail StrayQuoteError { line } }
    if not cells.all(cell => cell.is_blank()) { found.push(run) }
  }

  found
}
