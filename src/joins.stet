// Finds a header that shares its line with the last row of the file above, as it does if that file
// had no final line break.
import csv
import time
import unicode
import ./headers { ColumnName, Columns }
import ./runs

const fraction_bytes = ascii_set(".0123456789")

// If the time is a run's last cell, the next file's first heading can come straight after it.
pub fn starts_with_time(cell: Str) -> Bool {
  text = unicode.trim(cell).bytes
  fraction_start = "2026-06-21T14:05:09".size
  if text.size <= fraction_start { return false }
  offset_start = text.skip(fraction_start, fraction_bytes)
  for offset_size in 1..="+02:00".size {
    if time.parse(text.first_items(offset_start + offset_size)) is not none { return true }
  }

  false
}

// Whether a row that lacks just this column's name is a run whose last cell has taken in that name,
// as the next file's first heading.
pub fn is_run_and_heading(columns: Columns, cells: [Text], column: ColumnName) -> Bool {
  cells.size > columns.count
    and unicode.trim(cells[columns.count - 1]).lower_ascii().ends_with(column.name)
    and cells.any(starts_with_time)
}

// If the file above ends with an empty row, such as `,,,`, the header gains blank headings. They
// show only in that its first run has no cells for them.
fn is_empty_row_and_header(reader: csv.Reader) -> Bool {
  header = reader.row
  blank_count = header.find_where(cell => not cell.is_blank()) else header.size
  if blank_count == 0 { return false }

  var below = copy reader
  while below.next() catch _ { false } {
    if below.row.all(cell => cell.is_blank()) { continue }
    gained = header.size - below.row.size
    return 0 < gained <= blank_count
      and runs.read_values(Columns(reader.line, header[gained..]), below.row) is :measured(_)
  }

  false
}

// Whether the header that `reader` has just read comes after a run or an empty row. A run is known
// by its time here, since a header's spare columns can have any other headings.
pub fn is_row_and_header(reader: csv.Reader) -> Bool {
  reader.row.any(starts_with_time) or is_empty_row_and_header(reader)
}
