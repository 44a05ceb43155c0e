// Draws files as trackers and spreadsheets write them, and tests that reading them loses no row.
import random { Rng }
import ./runs { HeaderError, Run }

const draws_per_seed = 20
const column_names: List<Text> = ["dance", "time", "angle", "duration"]

// None of these holds a time.
const spare_headings: List<Text> = ["remark", "bee", "", "x", "1", "2", "bee\nid", "x, y\n(px)"]

const times: List<Text> = [
  "2026-06-13T12:00:00Z",
  " 2026-06-13 14:00:02.25+02:00",
  "2026-06-13t13:00:04.0000000001+01",
]

// Returns the values that a readable run may have under a heading.
fn values_under(heading: Str) -> List<Text> {
  match heading {
    "dance" => ["a", "7", "hive 1, red", "time"]
    "time" => times
    "angle" => ["0", "-90.5"]
    "duration" => ["1", "0.25"]
    else => ["", "", "120", "pollen", "pollen, red", "angle", "duration", times[0]]
  }
}

fn pick(edit rng: Rng, values: [Text]) -> Text { rng.choice(values) else panic("there are values") }

// The cells are as they're written in the file, with any quotes. The first row is the header.
data Sheet { headings: List<Text>, rows: List<List<Text>>, line_break: Text }

// Draws a header, with its columns in any order, and some readable runs.
fn Sheet.draw(edit rng: Rng, run_count: Size) -> Sheet {
  spare_count = rng.below(6)
  var headings = column_names + rng.sample(spare_headings, spare_count)
  if rng.chance(0.7) { rng.shuffle(edit headings) }

  var rows: List<List<Text>> = [headings]
  for _ in 0..run_count {
    rows.push(headings.map(heading => pick(edit rng, values_under(heading))))
  }

  quotes_all = rng.chance(0.25)
  for edit cells in rows {
    for edit cell in cells {
      if quotes_all or cell.has(',') or cell.has('\n') { cell = "\"{cell}\"" }
    }
  }

  Sheet { headings, rows, line_break: pick(edit rng, ["\n", "\r\n"]) }
}

const long_remarks: List<Text> = ["pollen\nleft leg", "out of\n\nthe picture\n", "\n2 bees\r\n3"]

// Puts remarks of several lines, with no commas, in some of the runs' spare cells.
fn Sheet.add_long_remarks(edit self, edit rng: Rng, remarks: [Text] = long_remarks) {
  for edit cells in @rows[1..] {
    for column, heading in @headings {
      if not column_names.has(heading) and rng.chance(0.25) {
        cells[column] = "\"{pick(edit rng, remarks)}\""
      }
    }
  }
}

fn Sheet.text(self) -> Text {
  @rows.flat_map(cells => [cells.join(","), @line_break]).join("")
}

// Draws a file that ends with a line break. It may start with a byte order mark or an empty line,
// and its last row may be empty.
fn draw_file(edit rng: Rng) -> Text {
  run_count = rng.below(3)
  var sheet = Sheet.draw(edit rng, run_count)
  sheet.add_long_remarks(edit rng)
  if rng.chance(0.2) {
    sheet.rows.push(List.filled(1 + rng.below(sheet.headings.size), ""))
  }

  pick(edit rng, ["", "\u{feff}"]) + pick(edit rng, ["", "", sheet.line_break]) + sheet.text()
}

// Returns none if the file is refused.
fn runs_of(text: Str) -> List<Run>? {
  runs.parse(text) catch _ { return none }
}

fn header_error(text: Str) -> HeaderError? {
  _ = runs.parse(text) catch e {
    return if e is HeaderError(found) { found } else { none }
  }

  none
}

// Returns the runs that the files give alone, with their lines run on, or none if one is refused.
fn runs_of_each(files: [Text]) -> List<Run>? {
  var found = List<Run>(), lines_above = 0
  for file in files {
    found.append((try runs_of(file)).map(run => Run { ..run, line: lines_above + run.line }))
    lines_above += file.count("\n")
  }

  found
}

test "files that end with a line break can be joined, and give the runs that each gives alone" (
  seed: u64,
) {
  var rng = random.new(seed)
  for _ in 0..draws_per_seed {
    files = List.filled_by(3, _ => draw_file(edit rng))
    alone = runs_of_each(files) else continue
    expect runs_of(files.join("")) == alone
  }
}

test "however joined files end, they give the runs that each gives alone, or are refused" (
  seed: u64,
) {
  var rng = random.new(seed)
  for _ in 0..draws_per_seed {
    files = List.filled_by(3, _ => {
      file = draw_file(edit rng)
      if rng.chance(0.5) { "{file.trim_suffix("\n").trim_suffix("\r")}" } else { file }
    })

    alone = runs_of_each(files) else continue
    if runs_of(files.join("")) is some(joined) { expect joined == alone }
  }
}

test "a file needs no final line break, alone or last" (seed: u64) {
  var rng = random.new(seed)
  for _ in 0..draws_per_seed {
    above = if rng.chance(0.5) { draw_file(edit rng) } else { "" }
    text = above + draw_file(edit rng)
    expect runs_of(text.trim_suffix("\n").trim_suffix("\r")) == runs_of(text)
  }
}

test "a later header that has lost any one name is refused, with that name and its line" (
  seed: u64,
) {
  var rng = random.new(seed)
  for _ in 0..draws_per_seed {
    above = draw_file(edit rng)
    if runs_of(above) is none { continue }

    var sheet = Sheet.draw(edit rng, 2)
    if rng.chance(0.5) {
      sheet.rows[0] = sheet.rows[0].map(cell => cell.upper_ascii())
    }

    name = pick(edit rng, column_names)
    column = sheet.headings.find(name) else panic("every name is there")
    if rng.chance(0.2) {
      _ = sheet.rows[0].remove(column)
    } else {
      other_names = column_names.filter(other => other != name)
      sheet.rows[0][column] = pick(edit rng, ["", "{name}s", "angel", other_names[0]])
    }

    text = above + pick(edit rng, ["", "\u{feff}"]) + sheet.text()
    line = above.count("\n") + 1
    expect header_error(text) == HeaderError { line, problem: :missing_column(name) }
  }
}

// Takes away some of the runs' values, as a tracker does if it loses the bee.
fn Sheet.lose_values(edit self, edit rng: Rng) {
  for edit cells in @rows[1..] {
    chance = rng.choice([0.0, 0.5, 1.0]) else panic("there are chances")
    for column, heading in @headings {
      if heading != "dance" and rng.chance(chance) { cells[column] = pick(edit rng, ["", "NA"]) }
    }
  }
}

fn Sheet.put_ditto_mark(edit self, edit rng: Rng) {
  edit cells = @rows[rng.below(@rows.size)]
  column = rng.below(cells.size)
  cells[column] = "\""
}

// Returns the line that each row starts on, apart from the headers.
fn lines_of_runs(sheets: [Sheet]) -> List<Int> {
  var lines = List<Int>(), line = 1
  for sheet in sheets {
    for index, cells in sheet.rows {
      if index > 0 { lines.push(line) }
      line += 1 + cells.sum(cell => cell.count("\n"))
    }
  }

  lines
}

test "wherever two ditto marks fall, every row is listed or the file is refused" (seed: u64) {
  var rng = random.new(seed)
  for _ in 0..draws_per_seed {
    sheet_count = rng.between(1, 2)
    var sheets = List.filled_by(sheet_count, _ => Sheet.draw(edit rng, 3))
    for edit sheet in sheets {
      sheet.lose_values(edit rng)
      sheet.add_long_remarks(edit rng)
    }

    for _ in 0..2 { sheets[rng.below(sheet_count)].put_ditto_mark(edit rng) }

    // A later header that has lost two of its names to the marks is listed too.
    found = runs_of(sheets.map(sheet => sheet.text()).join("")) else continue
    expect lines_of_runs(sheets).filter(line => not found.any(run => run.line == line)) == []
    if sheet_count == 1 { expect found.size == 3 }
  }
}

test "quotes that open in one row and close in another refuse the file, measured or not" (
  seed: u64,
) {
  var rng = random.new(seed)
  for _ in 0..draws_per_seed {
    var sheet = Sheet.draw(edit rng, 3)
    sheet.lose_values(edit rng)
    sheet.rows[1][rng.below(sheet.headings.size)] = "\"pollen"
    sheet.rows[rng.between(2, 3)][rng.below(sheet.headings.size)] = "5\""
    expect runs_of(sheet.text()) is none
  }
}

// Expects the same runs as the sheet gives with each remark on one line, or a refusal if that gets
// one.
fn expect_only_lines_to_change(sheet: Sheet) {
  var flat = copy sheet
  for edit cells in flat.rows[1..] {
    cells = cells.map(cell => cell.replace("\r", "").replace("\n", " "))
  }

  lines = lines_of_runs([sheet])
  expected = runs_of(flat.text()).map(found => {
    List.filled_by(found.size, index => Run { ..found[index], line: lines[index] })
  })

  expect runs_of(sheet.text()) == expected
}

test "remarks of several lines with no commas change nothing but line numbers" (seed: u64) {
  var rng = random.new(seed)
  for _ in 0..draws_per_seed {
    var sheet = Sheet.draw(edit rng, 3)
    sheet.lose_values(edit rng)

    // The quotes of these two stand alone, as ditto marks do.
    sheet.add_long_remarks(edit rng, long_remarks + ["\npollen\n", "\n"])
    expect_only_lines_to_change(sheet)
  }
}

test "a remark of two lines with a comma between its words changes nothing else either" (
  seed: u64,
) {
  var rng = random.new(seed)
  for _ in 0..draws_per_seed {
    var sheet = Sheet.draw(edit rng, 2)
    sheet.lose_values(edit rng)
    column = sheet.headings.find("remark") else continue
    sheet.rows[1][column] = pick(edit rng, ["\"pollen, red\nleft leg\"", "\"pollen\nleft, red\""])
    expect_only_lines_to_change(sheet)
  }
}
