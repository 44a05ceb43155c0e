import ./fixtures { header, measured, noon }

test "columns are found by name, as a spreadsheet saves them" {
  text =
    "\u{feff}Duration, Angle ,bee,TIME,dance\r\n2, 10 ,7, 2026-06-13 14:00:00+02:00,\"a, b\"\r\n"
  expect parse(text) == [Run { line: 2, dance: "a, b", reading: measured(10.0, 2.0) }]
}

test "any kind of space around a heading or a value is dropped" {
  space = each("\t", "\u{a0}", "\u{202f}", "\u{3000}")
  text = "{header}a,{noon},10,2".replace(",", "{space},{space}") + space
  expect parse(text) == [Run { line: 2, dance: "a", reading: measured(10.0, 2.0) }]
}

test "empty rows aren't runs, but they count as lines" {
  expect parse("{header}\n,,,\n \nx\n\"y\nz\",,,\nw").map(run => run.line) == [5, 6, 8]
}

test "a bad header or broken quoting fails the whole file" {
  expect parse("") fails HeaderError { line: 1, problem: :missing_column(:dance) }
  expect parse("dance,time,angle\n") fails HeaderError {
    line: 1,
    problem: :missing_column(:duration),
  }

  expect parse("dance,time,angle,duration,Angle\n") fails HeaderError {
    line: 1,
    problem: :repeated_column(:angle),
  }

  expect parse("{header}\"a,b\nc") fails csv.ParseError { line: 2, kind: :unclosed_quote }
}
