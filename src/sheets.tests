// Draws files as trackers and spreadsheets write them, and tests that reading them loses no row.
import random { Rng }
import ./fixtures { measured, noon }
import ./headers { ColumnName, HeaderError }
import ./runs { Run }

pub const draws_per_seed = 30
const column_names: List<Text> = ["dance", "time", "angle", "duration"]

// None of these holds a time.
const spare_headings: List<Text> = ["remark", "bee", "", "x", "1", "2", "bee\nid", "x, y\n(px)"]

const times: List<Text> = [
  "2026-06-13T12:00:00Z",
  " 2026-06-13 14:00:02.25+02:00",
  "2026-06-13t13:00:04.0000000001+01",
]

// Returns the values that a readable run may have under a heading.
fn values_under(heading: Str) -> List<Text> {
  match heading {
    "dance" => ["a", "7", "hive 1, red", "time"]
    "time" => times
    "angle" => ["0", "-90.5"]
    "duration" => ["1", "0.25"]
    else => ["", "", "120", "pollen", "pollen, red", "angle", "duration", times[0]]
  }
}

fn pick(edit rng: Rng, values: [Text]) -> Text { rng.choice(values) else panic("there are values") }

pub data Sheet {
  headings: List<Text>,    // What each column holds, however the header writes that.
  rows: List<List<Text>>,  // The header and then the runs, as they're written, with any quotes.
  line_break: Text,
  start: Text = "",  // What comes before the header.
}

// Draws a header, with its columns in any order, and some readable runs.
fn Sheet.draw(edit rng: Rng, run_count: Size) -> Sheet {
  spare_count = rng.below(6)
  var headings = column_names + rng.sample(spare_headings, spare_count)
  if rng.chance(0.7) { rng.shuffle(edit headings) }

  var rows: List<List<Text>> = [headings]
  for _ in 0..run_count {
    rows.push(headings.map(heading => pick(edit rng, values_under(heading))))
  }

  if rng.chance(0.3) { rows[0] = rows[0].map(cell => " {cell.upper_ascii()} ") }

  quotes_all = rng.chance(0.25)
  for edit cells in rows {
    for edit cell in cells {
      if quotes_all or cell.has(',') or cell.has('\n') { cell = "\"{cell}\"" }
    }
  }

  Sheet { headings, rows, line_break: pick(edit rng, ["\n", "\r\n"]) }
}

// Draws just the four columns and a remark, in any order. The runs are all alike, and no cell is
// quoted.
fn Sheet.draw_plain(edit rng: Rng, run_count: Size) -> Sheet {
  var columns: List<(Text, Text)> = [
    ("dance", "a"),
    ("time", noon),
    ("angle", "10"),
    ("duration", "1.5"),
    ("remark", "pollen"),
  ]
  rng.shuffle(edit columns)

  headings = columns.map(((heading, _)) => heading)
  var rows: List<List<Text>> = [headings]
  rows.grow_by(run_count, columns.map(((_, value)) => value))
  Sheet { headings, rows, line_break: pick(edit rng, ["\n", "\r\n"]) }
}

const long_remarks: List<Text> = ["pollen\nleft leg", "out of\n\nthe picture\n", "\n2 bees\r\n3"]

// Puts remarks of several lines, with no commas, in some of the runs' spare cells.
fn Sheet.add_long_remarks(edit self, edit rng: Rng, remarks: [Text] = long_remarks) {
  for edit cells in @rows[1..] {
    for column, heading in @headings {
      if not column_names.has(heading) and rng.chance(0.25) {
        cells[column] = "\"{pick(edit rng, remarks)}\""
      }
    }
  }
}

pub fn Sheet.text(self) -> Text {
  @start + @rows.flat_map(cells => [cells.join(","), @line_break]).join("")
}

pub fn without_final_break(file: Str) -> Text { file.trim_suffix("\n").trim_suffix("\r") }

// Returns the file with or without its final line break.
pub fn draw_ending(edit rng: Rng, file: Str) -> Text {
  if rng.chance(0.5) { without_final_break(file) } else { file }
}

// Draws a sheet as a program may save it. It may start with a byte order mark or an empty line, its
// remarks may span lines, and its last row may be empty.
pub fn Sheet.draw_saved(edit rng: Rng) -> Sheet {
  run_count = rng.below(5)
  var sheet = Sheet.draw(edit rng, run_count)
  sheet.add_long_remarks(edit rng)
  if rng.chance(0.2) {
    sheet.rows.push(List.filled(1 + rng.below(sheet.headings.size), ""))
  }

  sheet.start = pick(edit rng, ["", "\u{feff}"]) + pick(edit rng, ["", "", sheet.line_break])
  sheet
}

// Returns none if the file is refused.
pub fn runs_of(text: Str) -> List<Run>? {
  runs.parse(text) catch _ { return none }
}

fn header_error(text: Str) -> HeaderError? {
  _ = runs.parse(text) catch e {
    return if e is HeaderError(found) { found } else { none }
  }

  none
}

test "a later header that has lost any one name is refused, with that name and its line" (
  seed: u64,
) {
  var rng = random.new(seed)
  for _ in 0..draws_per_seed {
    above = Sheet.draw_saved(edit rng).text()
    if runs_of(above) is none { continue }

    var sheet = Sheet.draw(edit rng, 2)
    if rng.chance(0.5) {
      sheet.rows[0] = sheet.rows[0].map(cell => cell.upper_ascii())
    }

    name = pick(edit rng, column_names)
    column = sheet.headings.find(name) else panic("every name is there")
    if rng.chance(0.2) {
      _ = sheet.rows[0].remove(column)
    } else {
      other_names = column_names.filter(other => other != name)
      sheet.rows[0][column] = pick(edit rng, ["", "{name}s", "angel", other_names[0]])
    }

    text = above + pick(edit rng, ["", "\u{feff}"]) + sheet.text()
    line = above.count("\n") + 1
    lost = ColumnName.from_name(name) else panic("that's one of the four")
    expect header_error(text) == HeaderError { line, problem: :missing_column(lost) }
  }
}

// Takes away some of the runs' values, as a tracker does if it loses the bee.
fn Sheet.lose_values(edit self, edit rng: Rng) {
  for edit cells in @rows[1..] {
    chance = rng.choice([0.0, 0.5, 1.0]) else panic("there are chances")
    for column, heading in @headings {
      if heading != "dance" and rng.chance(chance) { cells[column] = pick(edit rng, ["", "NA"]) }
    }
  }
}

type StrayQuote = ditto_mark | before_value | after_value

fn StrayQuote.draw(edit rng: Rng) -> StrayQuote {
  rng.choice(StrayQuote.all) else panic("there are kinds")
}

// Puts the quote in any cell of any row from `first_row` on. The header is row 0.
fn Sheet.put_stray_quote(edit self, edit rng: Rng, quote: StrayQuote, first_row: Size = 0) {
  edit cells = @rows[rng.between(first_row, @rows.size - 1)]
  edit cell = cells[rng.below(cells.size)]
  cell = match quote {
    :ditto_mark => "\""
    :before_value => "\"{cell}"
    :after_value => "{cell}\""
  }
}

// Returns the line that each row starts on, apart from the headers.
fn lines_of_runs(sheets: [Sheet]) -> List<Int> {
  var lines = List<Int>(), line = 1
  for sheet in sheets {
    line += sheet.start.count("\n")
    for index, cells in sheet.rows {
      if index > 0 { lines.push(line) }
      line += 1 + cells.sum(cell => cell.count("\n"))
    }
  }

  lines
}

test "wherever two ditto marks fall, every row is listed or the file is refused" (seed: u64) {
  var rng = random.new(seed)
  for _ in 0..draws_per_seed {
    sheet_count = rng.between(1, 2)
    var sheets = List.filled_by(sheet_count, _ => Sheet.draw(edit rng, 3))
    for edit sheet in sheets {
      sheet.lose_values(edit rng)
      sheet.add_long_remarks(edit rng)
    }

    for _ in 0..2 {
      sheets[rng.below(sheet_count)].put_stray_quote(edit rng, :ditto_mark)
    }

    // A later header that has lost two of its names to the marks is listed too.
    found = runs_of(sheets.map(sheet => sheet.text()).join("")) else continue
    expect lines_of_runs(sheets).filter(line => not found.any(run => run.line == line)) == []
    if sheet_count == 1 { expect found.size == 3 }
  }
}

test "in a plain file, no two quotes before, after or in place of a value can hide a run" (
  seed: u64,
) {
  var rng = random.new(seed)
  for _ in 0..draws_per_seed {
    run_count = rng.between(1, 4)
    var sheet = Sheet.draw_plain(edit rng, run_count)
    for _ in 0..2 {
      quote = StrayQuote.draw(edit rng)
      sheet.put_stray_quote(edit rng, quote)
    }

    found = runs_of(draw_ending(edit rng, sheet.text())) else continue
    expect found.map(run => run.line) == List.filled_by(run_count, index => index + 2)
  }
}

test "two plain files with a stray quote in a run of each are refused if they're joined" (
  seed: u64,
) {
  var rng = random.new(seed)
  for _ in 0..draws_per_seed {
    var text = ""
    for _ in 0..2 {
      run_count = rng.between(1, 4)
      var sheet = Sheet.draw_plain(edit rng, run_count)
      quote = StrayQuote.draw(edit rng)
      sheet.put_stray_quote(edit rng, quote, first_row: 1)
      text.add(sheet.text())
    }

    expect runs_of(draw_ending(edit rng, text)) is none
  }
}

test "quotes that open in one row and close in another refuse the file, measured or not" (
  seed: u64,
) {
  var rng = random.new(seed)
  for _ in 0..draws_per_seed {
    var sheet = Sheet.draw(edit rng, 3)
    sheet.lose_values(edit rng)
    sheet.rows[1][rng.below(sheet.headings.size)] = "\"pollen"
    sheet.rows[rng.between(2, 3)][rng.below(sheet.headings.size)] = "5\""
    expect runs_of(sheet.text()) is none
  }
}

// Expects the same runs as the sheet gives with each remark on one line, or a refusal if that gets
// one.
fn expect_only_lines_to_change(sheet: Sheet) {
  var flat = copy sheet
  for edit cells in flat.rows[1..] {
    cells = cells.map(cell => cell.replace("\r", "").replace("\n", " "))
  }

  lines = lines_of_runs([sheet])
  expected = runs_of(flat.text()).map(found => {
    List.filled_by(found.size, index => Run { ..found[index], line: lines[index] })
  })

  expect runs_of(sheet.text()) == expected
}

test "remarks of several lines with no commas change nothing but line numbers" (seed: u64) {
  var rng = random.new(seed)
  for _ in 0..draws_per_seed {
    var sheet = Sheet.draw(edit rng, 3)
    sheet.lose_values(edit rng)

    // The quotes of these two stand alone, as ditto marks do.
    sheet.add_long_remarks(edit rng, long_remarks + ["\npollen\n", "\n"])
    expect_only_lines_to_change(sheet)
  }
}

test "a remark of two lines with a comma between its words changes nothing else either" (
  seed: u64,
) {
  var rng = random.new(seed)
  for _ in 0..draws_per_seed {
    var sheet = Sheet.draw(edit rng, 2)
    sheet.lose_values(edit rng)
    column = sheet.headings.find("remark") else continue
    sheet.rows[1][column] = pick(edit rng, ["\"pollen, red\nleft leg\"", "\"pollen\nleft, red\""])
    expect_only_lines_to_change(sheet)
  }
}

test "a remark with many commas is read in any column, if its lines don't make two rows" (
  seed: u64,
) {
  reading = measured(10.0, 1.5)
  var rng = random.new(seed)
  for _ in 0..draws_per_seed {
    var sheet = Sheet.draw_plain(edit rng, 2)
    column = sheet.headings.find("remark") else panic("a plain sheet has remarks")
    sheet.rows[1][column] = "\"pollen, red,\nthen, at 12:05, 3, more, bees,\n2026-06-13\""
    expect runs_of(draw_ending(edit rng, sheet.text()))
      == [Run { line: 2, dance: "a", reading }, Run { line: 5, dance: "a", reading }]
  }
}
