// Two stray quotes, such as ditto marks, are valid CSV: they make one cell of all that's between
// them. This finds a cell that has swallowed rows in that way, by the test in README.md's "Remarks
// and ditto marks". A full row, here, is one that has one cell for each column.
import time
import unicode
import ./headers { Columns, NamesFound, name_in }
import ./joins

// The row that starts on this line has a quoted cell that seems to hold another row. That may be a
// run, measured or not, or a header.
pub data StrayQuoteError { line: Int }

fn spans_lines(cell: Str) -> Bool { cell.has('\n') }

// A ditto mark is a whole cell, so a comma or a line break comes after one and before the next.
fn is_between_ditto_marks(cell: Str) -> Bool {
  spans_lines(cell) and cell[0] is ',' | '\r' | '\n' and cell[cell.size - 1] is ',' | '\n'
}

// Asks `judge` about each line of a row, with the cells that a person would see there. A cell
// that's on one line stays whole, even if it has commas.
fn judge_lines<T: Owned, E>(cells: [Str], judge: fn([Str]) -> T fails E) -> List<T> {
  var answers = List<T>(), line = List<Str>()
  for cell in cells {
    if not spans_lines(cell) {
      line.push(cell)
      continue
    }

    var rest = cell
    loop {
      (part, after) = rest.cut('\n')
      for piece in part.split(',') { line.push(piece) }
      rest = after else break
      answers.push(judge(line))
      line.clear()
    }
  }

  answers.push(judge(line))
  answers
}

// Whether a line has a time, or an angle and a duration, in their columns. Either will do, since a
// stray quote may stand in place of one value.
fn looks_like_run(columns: Columns, cells: [Str]) -> Bool {
  time.parse(unicode.trim(cells.get(columns.time) else "")) is not none
    or [columns.angle, columns.duration].all(
      column => unicode.trim(cells.get(column) else "").to_float() is not none
    )
}

// The two signs that a line would be a row of its own.
data Signs { is_full: Bool, has_values: Bool }

// A header shows neither sign, but gives the columns for the lines below it. If it repeats a name,
// the failure gives `start` as its line.
fn signs_of_row(edit columns: Columns, start: Int, line: [Str]) -> Signs {
  has_values = looks_like_run(columns, line)
  if not has_values and NamesFound(line.filter_map(name_in)) is :all_four {
    columns = Columns(start, line)
    return Signs { is_full: false, has_values }
  }

  Signs { is_full: line.size == columns.count, has_values }
}

fn makes_two_rows(above: Columns, start: Int, cells: [Str]) -> Bool {
  var columns = above
  lines = judge_lines(cells, line => signs_of_row(edit columns, start, line))
  lines.count(line => line.is_full) >= 2 or lines.count(line => line.has_values) >= 2
}

fn holds_rows(columns: Columns, start: Int, cells: [Str]) -> Bool {
  cells.any(is_between_ditto_marks) or makes_two_rows(columns, start, cells)
}

// In a full row, swallowed rows leave commas in their cell, so one that has none is a remark.
fn is_suspect(cell: Str) -> Bool { spans_lines(cell) and cell.has(',') }

// Empties the cells of a full row that don't count in the test, and keeps the rest in their places.
// The values after a closing quote are the row's own, though on their line they may fall under the
// time, or the angle and the duration.
fn without_remarks_or_later_values(cells: [Text]) -> List<Str> {
  var kept = List.filled(cells.size, ""[..]), is_after_quote = false
  for index, cell in cells {
    if is_suspect(cell) {
      kept[index] = cell
      is_after_quote = true
    } else if not is_after_quote and not spans_lines(cell) {
      kept[index] = cell
    }
  }

  kept
}

// Whether the row that starts on this line, and isn't a header, has swallowed another.
pub fn run_hides_row(columns: Columns, start: Int, cells: [Text]) -> Bool {
  if cells.size == columns.count {
    cells.any(cell => is_suspect(cell))
      and holds_rows(columns, start, without_remarks_or_later_values(cells))
  } else {
    cells.any(cell => spans_lines(cell)) and holds_rows(columns, start, cells)
  }
}

// Whether the header of these columns has swallowed a row, above it or below. The columns of the
// file above play no part, so that a header that can be read alone can also be joined.
pub fn header_hides_row(columns: Columns, cells: [Str]) -> Bool {
  if not cells.any(spans_lines) { return false }
  cells.any(is_between_ditto_marks)
    or judge_lines(cells, line => looks_like_run(columns, line) or line.any(joins.starts_with_time))
      .has(true)
}
