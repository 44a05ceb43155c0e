// Finds the four columns by their names in a header.
import unicode

pub const byte_order_mark = "\u{feff}"

pub type ColumnName = dance | time | angle | duration

pub type HeaderProblem = missing_column(ColumnName) | repeated_column(ColumnName) | joined_to_row

// `line` is where the header starts.
pub data HeaderError { line: Int, problem: HeaderProblem }

// Where each column is, and how many there are in all.
pub data Columns { dance: Size, time: Size, angle: Size, duration: Size, count: Size }

// How many of the four names a row has among its cells. With all of them, it's a header.
pub type NamesFound = all_four | all_but(ColumnName) | fewer

pub fn name_in(cell: Str) -> ColumnName? {
  // Every cell of the file comes through here, and this saves time on most of them.
  if cell.get(0) is none | some('0'..='9' | '-') { return none }

  // A later file's byte order mark comes before its first heading, in whichever cell that lands.
  heading = unicode.trim(cell.trim_prefix(byte_order_mark))
  ColumnName.all.first_where(column => heading.equals_no_case_ascii(column.name))
}

pub fn NamesFound.new(names: [ColumnName]) -> NamesFound {
  var found = NamesFound.all_four
  for column in ColumnName.all {
    if names.has(column) { continue }
    if found is :all_but(_) { return :fewer }
    found = :all_but(column)
  }

  found
}

fn find_column(line: Int, names: [ColumnName?], wanted: ColumnName) -> Size {
  if names.count(name => name == wanted) > 1 {
    fail HeaderError { line, problem: :repeated_column(wanted) }
  }

  names.find(wanted) else fail HeaderError { line, problem: :missing_column(wanted) }
}

pub fn Columns.new(line: Int, header: [Str]) -> Columns {
  names = header.map(name_in)
  Columns {
    dance: find_column(line, names, :dance),
    time: find_column(line, names, :time),
    angle: find_column(line, names, :angle),
    duration: find_column(line, names, :duration),
    count: header.size,
  }
}
