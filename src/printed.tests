// Reads the printed report back, so that tests can know its cells by name.

pub data TableDance {
  dance: Text,
  bearing: Text,
  spread: Text,
  duration: Text,
  distance: Text,
  runs: Text,
  lines: Text,
}

pub data TableNote { dance: Text, note: Text }
pub data TableRejection { line: Text, dance: Text, reason: Text }

// Returns the cells of each row under a title. Two or more spaces separate the cells.
fn rows_under(title: Str, printed: Str) -> List<List<Text>> {
  (_, some(rest)) = printed.cut_text("{title}\n") else return []
  rest.cut_text("\n\n").0.lines()[1..].map(row => {
    row.split_text("  ").filter(cell => not cell.is_blank()).map(cell => "{cell.trim()}")
  })
}

pub fn dances_in(printed: Str) -> List<TableDance> {
  rows_under("Dances", printed).map(cells => {
    [dance, bearing, spread, duration, distance, runs, lines] =
      cells[..] else panic("a dance has 7 cells")
    TableDance { dance, bearing, spread, duration, distance, runs, lines }
  })
}

pub fn notes_in(printed: Str) -> List<TableNote> {
  rows_under("Notes", printed).map(cells => {
    [dance, note] = cells[..] else panic("a note has 2 cells")
    TableNote { dance, note }
  })
}

pub fn rejections_in(printed: Str) -> List<TableRejection> {
  rows_under("Rejected runs", printed).map(cells => {
    [line, dance, reason] = cells[..] else panic("a rejected run has 3 cells")
    TableRejection { line, dance, reason }
  })
}

// Reads a cell that lists a dance's lines.
pub fn line_numbers(cell: Str) -> List<Int> { cell.words().filter_map(word => word.to_int()) }
