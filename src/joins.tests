import random
import ./fixtures { header, measured, noon }
import ./headers { HeaderError }
import ./reader { parse }
import ./runs { Run }
import ./sheets { Sheet, draw_ending, draws_per_seed, runs_of, without_final_break }

// Returns the runs that the files give alone, with their lines run on, or none if one is refused.
fn runs_of_each(files: [Text]) -> List<Run>? {
  var found = List<Run>(), lines_above = 0
  for file in files {
    found.append((try runs_of(file)).map(run => Run { ..run, line: lines_above + run.line }))
    lines_above += file.count("\n")
  }

  found
}

test "a header can't share a line with a run, an empty row or another header" {
  rows = each(
    "dance,angle,duration,time\na,0,1,2026-06-13T12:00:00.5+02:00bee,dance,time,angle,duration",
    "{header}a,{noon},0,\"1\"\"Dance\",time,angle,duration",
    "{header}a,{noon},NA,1bee,dance,time,angle,duration",
    "{header},,,{header}\na,{noon},0,1",
    "{header},,\u{feff}{header}a,{noon},0,1",
  )

  expect parse(rows) fails HeaderError { line: 2, problem: :joined_to_row }
  expect parse("{header},,{header}a,{noon},0,1bee,{header}") fails HeaderError {
    line: 3,
    problem: :joined_to_row,
  }

  expect parse(header.trim() + header) fails HeaderError { line: 1, .. }
}

test "a later header can start with blank headings, and a row below it can be unreadable" {
  expect parse("{header},{header}0,a,{noon},10,2\na,{noon},10,2").map(run => run.reading)
    == [measured(10.0, 2.0), :unreadable(:wrong_cell_count)]
}

test "files that end with a line break can be joined, and give the runs that each gives alone" (
  seed: u64,
) {
  var rng = random.new(seed)
  for _ in 0..draws_per_seed {
    sheets = List.filled_by(3, _ => Sheet.draw_saved(edit rng))
    files = sheets.map(sheet => sheet.text())
    alone = runs_of_each(files) else {
      // Such a heading can look like rows between stray quotes.
      expect sheets.any(sheet => sheet.headings.any(heading => heading.has('\n')))
      continue
    }

    expect runs_of(files.join("")) == alone
  }
}

test "however joined files end, they give the runs that each gives alone, or are refused" (
  seed: u64,
) {
  var rng = random.new(seed)
  for _ in 0..draws_per_seed {
    files = List.filled_by(3, _ => {
      file = Sheet.draw_saved(edit rng).text()
      draw_ending(edit rng, file)
    })

    alone = runs_of_each(files) else continue
    if runs_of(files.join("")) is some(joined) { expect joined == alone }
  }
}

test "a file needs no final line break, alone or last" (seed: u64) {
  var rng = random.new(seed)
  for _ in 0..draws_per_seed {
    above = if rng.chance(0.5) { Sheet.draw_saved(edit rng).text() } else { "" }
    text = above + Sheet.draw_saved(edit rng).text()
    expect runs_of(without_final_break(text)) == runs_of(text)
  }
}
