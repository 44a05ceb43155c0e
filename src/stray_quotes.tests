import random
import ./fixtures { header, measured, noon }
import ./headers { HeaderError }
import ./reader { parse }
import ./runs { Run }
import ./sheets {
  Sheet, StrayQuote, draw_ending, draws_per_seed, lines_of_runs, long_remarks, pick, runs_of,
}

// Expects the same runs as the sheet gives with each remark on one line, or a refusal if that gets
// one.
fn expect_only_lines_to_change(sheet: Sheet) {
  var flat = copy sheet
  for edit cells in flat.rows[1..] {
    cells = cells.map(cell => cell.replace("\r", "").replace("\n", " "))
  }

  lines = lines_of_runs([sheet])
  expected = runs_of(flat.text()).map(found => {
    List.filled_by(found.size, index => Run { ..found[index], line: lines[index] })
  })

  expect runs_of(sheet.text()) == expected
}

// No row is lost between stray quotes.

test "two ditto marks can't hide rows that are short, or that have nothing else in them" {
  rows = each("a,\"\nb,\"", ",,,\"\n\",,,", ",,,\"\r\n\",,,")
  expect parse("{header}{rows}") fails StrayQuoteError { line: 2 }
}

test "a name that can't be told from a swallowed row is refused too" {
  expect parse("{header}\",,,\na\",{noon},0,1") fails StrayQuoteError { line: 2 }
}

test "a line with a run's values is a row, even if it doesn't have a cell for each column" {
  values = each("{noon},,", ",0,1")
  expect parse("{header}a,{noon},0,\"1\nb,{values},x\"") fails StrayQuoteError { line: 2 }
}

test "a header among a quoted cell's lines isn't a row, but gives the columns below it" {
  start = "dance,time,angle,duration,remark\na,{noon},0,1,\"faint\nduration,angle,time,dance"
  expect parse("{start}\"") == [Run { line: 2, dance: "a", reading: measured(0.0, 1.0) }]
  expect parse("{start}\n1,0,{noon},b\"") fails StrayQuoteError { line: 2 }
}

test "a header among a quoted cell's lines refuses the file if it repeats a name" {
  expect parse("{header}\"time,dance,time,angle,duration\na\",{noon},0,1") fails HeaderError {
    line: 2,
    problem: :repeated_column(:time),
  }
}

test "a stray quote in the header can't take in the first run" {
  expect parse("dance,time,angle,duration,\"\n\",{noon},0,1,x") fails StrayQuoteError { line: 1 }
}

test "a stray quote in a later header can't take in the run above or below it" {
  rows = each(
    "\",{noon},0,1\n\",duration,angle,time,dance",
    "duration,angle,time,dance,\"\n1,0,{noon},a,\"",
  )

  expect parse("{header}{rows}") fails StrayQuoteError { line: 2 }
}

test "wherever two ditto marks fall, every row is listed or the file is refused" (seed: u64) {
  var rng = random.new(seed)
  for _ in 0..draws_per_seed {
    sheet_count = rng.between(1, 2)
    var sheets = List.filled_by(sheet_count, _ => Sheet.draw(edit rng, 3))
    for edit sheet in sheets {
      sheet.lose_values(edit rng)
      sheet.add_long_remarks(edit rng)
    }

    for _ in 0..2 {
      sheets[rng.below(sheet_count)].put_stray_quote(edit rng, :ditto_mark)
    }

    // A later header that has lost two of its names to the marks is listed too.
    found = runs_of(sheets.map(sheet => sheet.text()).join("")) else continue
    expect lines_of_runs(sheets).filter(line => not found.any(run => run.line == line)) == []
    if sheet_count == 1 { expect found.size == 3 }
  }
}

test "in a plain file, no two quotes before, after or in place of a value can hide a run" (
  seed: u64,
) {
  var rng = random.new(seed)
  for _ in 0..draws_per_seed {
    run_count = rng.between(1, 4)
    var sheet = Sheet.draw_plain(edit rng, run_count)
    for _ in 0..2 {
      quote = StrayQuote.draw(edit rng)
      sheet.put_stray_quote(edit rng, quote)
    }

    found = runs_of(draw_ending(edit rng, sheet.text())) else continue
    expect found.map(run => run.line) == List.filled_by(run_count, index => index + 2)
  }
}

test "two plain files with a stray quote in a run of each are refused if they're joined" (
  seed: u64,
) {
  var rng = random.new(seed)
  for _ in 0..draws_per_seed {
    var text = ""
    for _ in 0..2 {
      run_count = rng.between(1, 4)
      var sheet = Sheet.draw_plain(edit rng, run_count)
      quote = StrayQuote.draw(edit rng)
      sheet.put_stray_quote(edit rng, quote, first_row: 1)
      text.add(sheet.text())
    }

    expect runs_of(draw_ending(edit rng, text)) is none
  }
}

test "quotes that open in one row and close in another refuse the file, measured or not" (
  seed: u64,
) {
  var rng = random.new(seed)
  for _ in 0..draws_per_seed {
    var sheet = Sheet.draw(edit rng, 3)
    sheet.lose_values(edit rng)
    sheet.rows[1][rng.below(sheet.headings.size)] = "\"pollen"
    sheet.rows[rng.between(2, 3)][rng.below(sheet.headings.size)] = "5\""
    expect runs_of(sheet.text()) is none
  }
}

// A true remark isn't taken for swallowed rows.

test "remarks of several lines with no commas change nothing but line numbers" (seed: u64) {
  var rng = random.new(seed)
  for _ in 0..draws_per_seed {
    var sheet = Sheet.draw(edit rng, 3)
    sheet.lose_values(edit rng)

    // The quotes of these two stand alone, as ditto marks do.
    sheet.add_long_remarks(edit rng, long_remarks + ["\npollen\n", "\n"])
    expect_only_lines_to_change(sheet)
  }
}

test "a remark of two lines with a comma between its words changes nothing else either" (
  seed: u64,
) {
  var rng = random.new(seed)
  for _ in 0..draws_per_seed {
    var sheet = Sheet.draw(edit rng, 2)
    sheet.lose_values(edit rng)
    column = sheet.headings.find("remark") else continue
    sheet.rows[1][column] = pick(edit rng, ["\"pollen, red\nleft leg\"", "\"pollen\nleft, red\""])
    expect_only_lines_to_change(sheet)
  }
}

test "a remark with many commas is read in any column, if its lines don't make two rows" (
  seed: u64,
) {
  reading = measured(10.0, 1.5)
  var rng = random.new(seed)
  for _ in 0..draws_per_seed {
    var sheet = Sheet.draw_plain(edit rng, 2)
    column = sheet.headings.find("remark") else panic("a plain sheet has remarks")
    sheet.rows[1][column] = "\"pollen, red,\nthen, at 12:05, 3, more, bees,\n2026-06-13\""
    expect runs_of(draw_ending(edit rng, sheet.text()))
      == [Run { line: 2, dance: "a", reading }, Run { line: 5, dance: "a", reading }]
  }
}
