// Reads the table and the CSV exports back, so that tests can know their cells by name.
import csv

pub data TableDance {
  dance: Text,
  bearing: Text,
  spread: Text,
  duration: Text,
  distance: Text,
  runs: Text,
  lines: Text,
}

pub data TableNote { dance: Text, note: Text }
pub data TableRejection { line: Text, dance: Text, reason: Text }

// Returns the cells of each row under a title. Two or more spaces separate the cells.
fn rows_under(title: Str, printed: Str) -> List<List<Text>> {
  (_, some(rest)) = printed.cut_text("{title}\n") else return []
  rest.cut_text("\n\n").0.lines()[1..].map(row => {
    row.split_text("  ").filter(cell => not cell.is_blank()).map(cell => "{cell.trim()}")
  })
}

pub fn dances_in(printed: Str) -> List<TableDance> {
  rows_under("Dances", printed).map(cells => {
    [dance, bearing, spread, duration, distance, runs, lines] =
      cells[..] else panic("a dance has 7 cells")
    TableDance { dance, bearing, spread, duration, distance, runs, lines }
  })
}

pub fn notes_in(printed: Str) -> List<TableNote> {
  rows_under("Notes", printed).map(cells => {
    [dance, note] = cells[..] else panic("a note has 2 cells")
    TableNote { dance, note }
  })
}

pub fn rejections_in(printed: Str) -> List<TableRejection> {
  rows_under("Rejected runs", printed).map(cells => {
    [line, dance, reason] = cells[..] else panic("a rejected run has 3 cells")
    TableRejection { line, dance, reason }
  })
}

// A row of --format csv.
pub data CsvDance {
  dance: Text,
  start: Text,
  bearing: Text,
  point: Text,
  spread: Text,
  duration: Text,
  distance: Text,
  rough: Text,
  latitude: Text,
  longitude: Text,
  runs: Text,
  lines: Text,
  rejected: Text,
  notes: Text,
}

// A row of --format runs.
pub data CsvRun {
  line: Text,
  dance: Text,
  time: Text,
  bearing: Text,
  point: Text,
  duration: Text,
  verdict: Text,
  problem: Text,
}

pub CsvDance is csv.Csv
pub CsvRun is csv.Csv

// Reads a magnetic bearing as `bearing` too. It fails if a row doesn't have a cell for each column.
pub fn records<T: csv.Csv + Owned>(text: Str) -> List<T> {
  var rows = csv.named_reader(text, ','), found = List<T>()
  rows.rename_columns(name => name.trim_prefix("magnetic_"))
  expect rows.names == csv.column_names<T>()
  while rows.next() { found.push(rows.decode<T>()) }
  found
}

// Reads a cell that lists a dance's lines.
pub fn line_numbers(cell: Str) -> List<Int> { cell.words().filter_map(word => word.to_int()) }
