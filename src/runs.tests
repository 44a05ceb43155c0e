import ./fixtures { header, measured, noon }
import ./reader { parse }

fn reading_of(row: Str) -> Reading { parse("{header}{row}")[0].reading }

test "a row becomes a run" {
  expect parse("{header}a,{noon},-40.5,1.25\n")
    == [Run { line: 2, dance: "a", reading: measured(-40.5, 1.25) }]
}

test "a time needs its offset, since a guess would move the sun" {
  timestamp = each("2026-06-13T12:00:00", "12:00:00", "2026-02-30T12:00:00Z", "")
  expect reading_of("a,{timestamp},0,1") == :unreadable(:bad_time)
}

test "an angle is a number, of at most one turn" {
  expect reading_of("a,{noon},360,1") == measured(360.0, 1.0)
  expect reading_of("a,{noon},-360,1") == measured(-360.0, 1.0)
  angle = each("", "NaN", "inf", "1e999", "-999", "360.1", "up")
  expect reading_of("a,{noon},{angle},1") == :unreadable(:bad_angle)
}

test "a duration is a number above 0" {
  duration = each("", "NaN", "inf", "0", "-1", "1s")
  expect reading_of("a,{noon},0,{duration}") == :unreadable(:bad_duration)
}

test "a row without a trustworthy name belongs to no dance" {
  expect parse("{header} ,{noon},0,1\na,{noon},0,1,5\na,0") == [
    Run { line: 2, dance: "", reading: :unreadable(:no_dance) },
    Run { line: 3, dance: "", reading: :unreadable(:wrong_cell_count) },
    Run { line: 4, dance: "", reading: :unreadable(:wrong_cell_count) },
  ]
}
