import random
import ./fixtures { header, measured, noon }
import ./reader { parse }
import ./runs { Run }
import ./sheets { Sheet, column_names, draws_per_seed, pick, runs_of }

fn names_in(cells: [Str]) -> NamesFound { NamesFound(cells.filter_map(name_in)) }

fn header_error(text: Str) -> HeaderError? {
  _ = parse(text) catch e {
    return if e is HeaderError(found) { found } else { none }
  }

  none
}

test "a row has all four names, all but one, or fewer, however often it repeats one" {
  expect names_in(["x", " Duration ", "\u{feff}angle", "TIME", "dance", "time"]) == :all_four
  expect names_in(["time", "angle", "duration"]) == :all_but(:dance)
  expect names_in(["dance", "time", "angle", "angle"]) == :all_but(:duration)
  expect names_in(["dance", "time", "time", "time"]) == :fewer
  expect names_in([]) == :fewer
}

test "a later row is a run if its own cells have fewer than three of the names" {
  row = each(
    "dance,time,time,time",
    "dance,time,degrees,seconds",
    "\"dance,time,duration,angle\",,,",
    "\"see\ndance,time,duration,angle\nabove\",,,",
  )

  expect parse("{header}{row}\na,{noon},10,2").map(run => run.reading)
    == [:unreadable(:bad_time), measured(10.0, 2.0)]
}

test "a later row with just three of the names refuses the file, unless it's a readable run" {
  row = each("dance,time,angle,angle", "dance,time,angle,seconds", "angle,dance,time")
  expect parse("{header}{row}") fails HeaderError { line: 2, problem: :missing_column(:duration) }
  expect parse("dance,time,angle,duration,x,y\ndance,{noon},10,2,time,angle")
    == [Run { line: 2, dance: "dance", reading: measured(10.0, 2.0) }]
}

test "a later header that has lost any one name is refused, with that name and its line" (
  seed: u64,
) {
  var rng = random.new(seed)
  for _ in 0..draws_per_seed {
    above = Sheet.draw_saved(edit rng).text()
    if runs_of(above) is none { continue }

    var sheet = Sheet.draw(edit rng, 2)
    if rng.chance(0.5) {
      sheet.rows[0] = sheet.rows[0].map(cell => cell.upper_ascii())
    }

    name = pick(edit rng, column_names)
    column = sheet.headings.find(name) else panic("every name is there")
    if rng.chance(0.2) {
      _ = sheet.rows[0].remove(column)
    } else {
      other_names = column_names.filter(other => other != name)
      sheet.rows[0][column] = pick(edit rng, ["", "{name}s", "angel", other_names[0]])
    }

    text = above + pick(edit rng, ["", "\u{feff}"]) + sheet.text()
    line = above.count("\n") + 1
    lost = ColumnName.from_name(name) else panic("that's one of the four")
    expect header_error(text) == HeaderError { line, problem: :missing_column(lost) }
  }
}
