// The one kit for drawing files as trackers and spreadsheets write them. It has no tests: each goes
// beside the module that it's about, such as joins.stet or stray_quotes.stet.
import random { Rng }
import ./fixtures { noon }
import ./reader
import ./runs { Run }

pub const draws_per_seed = 30
pub const column_names: List<Text> = ["dance", "time", "angle", "duration"]

// None of these holds a time.
const spare_headings: List<Text> = ["remark", "bee", "", "x", "1", "2", "bee\nid", "x, y\n(px)"]

const times: List<Text> = [
  "2026-06-13T12:00:00Z",
  " 2026-06-13 14:00:02.25+02:00",
  "2026-06-13t13:00:04.0000000001+01",
]

// Returns the values that a readable run may have under a heading.
fn values_under(heading: Str) -> List<Text> {
  match heading {
    "dance" => ["a", "7", "hive 1, red", "time"]
    "time" => times
    "angle" => ["0", "-90.5"]
    "duration" => ["1", "0.25"]
    else => ["", "", "120", "pollen", "pollen, red", "angle", "duration", times[0]]
  }
}

pub fn pick(edit rng: Rng, values: [Text]) -> Text {
  rng.choice(values) else panic("there are values")
}

pub data Sheet {
  headings: List<Text>,    // What each column holds, however the header writes that.
  rows: List<List<Text>>,  // The header and then the runs, as they're written, with any quotes.
  line_break: Text,
  start: Text = "",  // What comes before the header.
}

// Draws a header, with its columns in any order, and some readable runs.
pub fn Sheet.draw(edit rng: Rng, run_count: Size) -> Sheet {
  spare_count = rng.below(6)
  var headings = column_names + rng.sample(spare_headings, spare_count)
  if rng.chance(0.7) { rng.shuffle(edit headings) }

  var rows: List<List<Text>> = [headings]
  for _ in 0..run_count {
    rows.push(headings.map(heading => pick(edit rng, values_under(heading))))
  }

  if rng.chance(0.3) { rows[0] = rows[0].map(cell => " {cell.upper_ascii()} ") }

  quotes_all = rng.chance(0.25)
  for edit cells in rows {
    for edit cell in cells {
      if quotes_all or cell.has(',') or cell.has('\n') { cell = "\"{cell}\"" }
    }
  }

  Sheet { headings, rows, line_break: pick(edit rng, ["\n", "\r\n"]) }
}

// Draws just the four columns and a remark, in any order. The runs are all alike, and no cell is
// quoted.
pub fn Sheet.draw_plain(edit rng: Rng, run_count: Size) -> Sheet {
  var columns: List<(Text, Text)> = [
    ("dance", "a"),
    ("time", noon),
    ("angle", "10"),
    ("duration", "1.5"),
    ("remark", "pollen"),
  ]
  rng.shuffle(edit columns)

  headings = columns.map(((heading, _)) => heading)
  var rows: List<List<Text>> = [headings]
  rows.grow_by(run_count, columns.map(((_, value)) => value))
  Sheet { headings, rows, line_break: pick(edit rng, ["\n", "\r\n"]) }
}

pub const long_remarks: List<Text> = [
  "pollen\nleft leg",
  "out of\n\nthe picture\n",
  "\n2 bees\r\n3",
]

// Puts remarks of several lines, with no commas, in some of the runs' spare cells.
pub fn Sheet.add_long_remarks(edit self, edit rng: Rng, remarks: [Text] = long_remarks) {
  for edit cells in @rows[1..] {
    for column, heading in @headings {
      if not column_names.has(heading) and rng.chance(0.25) {
        cells[column] = "\"{pick(edit rng, remarks)}\""
      }
    }
  }
}

pub fn Sheet.text(self) -> Text {
  @start + @rows.flat_map(cells => [cells.join(","), @line_break]).join("")
}

pub fn without_final_break(file: Str) -> Text { file.trim_suffix("\n").trim_suffix("\r") }

// Returns the file with or without its final line break.
pub fn draw_ending(edit rng: Rng, file: Str) -> Text {
  if rng.chance(0.5) { without_final_break(file) } else { file }
}

// Draws a sheet as a program may save it. It may start with a byte order mark or an empty line, its
// remarks may span lines, and its last row may be empty.
pub fn Sheet.draw_saved(edit rng: Rng) -> Sheet {
  run_count = rng.below(5)
  var sheet = Sheet.draw(edit rng, run_count)
  sheet.add_long_remarks(edit rng)
  if rng.chance(0.2) {
    sheet.rows.push(List.filled(1 + rng.below(sheet.headings.size), ""))
  }

  sheet.start = pick(edit rng, ["", "\u{feff}"]) + pick(edit rng, ["", "", sheet.line_break])
  sheet
}

// Returns none if the file is refused.
pub fn runs_of(text: Str) -> List<Run>? {
  reader.parse(text) catch _ { return none }
}

// Takes away some of the runs' values, as a tracker does if it loses the bee.
pub fn Sheet.lose_values(edit self, edit rng: Rng) {
  for edit cells in @rows[1..] {
    chance = rng.choice([0.0, 0.5, 1.0]) else panic("there are chances")
    for column, heading in @headings {
      if heading != "dance" and rng.chance(chance) { cells[column] = pick(edit rng, ["", "NA"]) }
    }
  }
}

pub type StrayQuote = ditto_mark | before_value | after_value

pub fn StrayQuote.draw(edit rng: Rng) -> StrayQuote {
  rng.choice(StrayQuote.all) else panic("there are kinds")
}

// Puts the quote in any cell of any row from `first_row` on. The header is row 0.
pub fn Sheet.put_stray_quote(edit self, edit rng: Rng, quote: StrayQuote, first_row: Size = 0) {
  edit cells = @rows[rng.between(first_row, @rows.size - 1)]
  edit cell = cells[rng.below(cells.size)]
  cell = match quote {
    :ditto_mark => "\""
    :before_value => "\"{cell}"
    :after_value => "{cell}\""
  }
}

// Returns the line that each row starts on, apart from the headers.
pub fn lines_of_runs(sheets: [Sheet]) -> List<Int> {
  var lines = List<Int>(), line = 1
  for sheet in sheets {
    line += sheet.start.count("\n")
    for index, cells in sheet.rows {
      if index > 0 { lines.push(line) }
      line += 1 + cells.sum(cell => cell.count("\n"))
    }
  }

  lines
}
