// These tests go from a file's text to an export, and read it back as another program would.
import csv
import json
import unicode
import ./dances { Setup }
import ./runs
import ./sun

const noon = "2026-06-13T12:00:00Z"
const header = "dance,time,angle,duration\n"
const greenwich = Setup { hive: sun.Location { latitude: 51.5, longitude: 0.0 }, tilt: 0.0 }

fn decode(rows: Str) -> Decoded { dances.decode(runs.parse(header + rows), greenwich) }

// Returns the cells of each row below the header.
fn records(text: Str) -> List<List<Text>> { copy csv.rows(text, ',')[1..] }

test "a file with no runs gives just the header, or a collection's first and last lines" {
  expect runs_csv(decode("")) == "line,dance,time,bearing,point,duration,verdict,problem\n"
  expect dances_csv(decode(""), greenwich.hive, none)
    == "dance,start,bearing,point,spread,duration,distance,rough,latitude,longitude,runs,lines,"
      + "rejected,notes\n"
  expect geojson(decode(""), greenwich.hive, none).lines()
    == [`{"type":"FeatureCollection","features":[`, `]}`]
}

test "a cell is quoted only for a comma, a quote or a line break" {
  plain = ["", " a b ", "a;b\t'c'\\", "=1+1", "\u{feff}a", "\u{0}\u{1b}\u{85}\u{2028}"]
  for text in plain { expect csv_cell(text) == text }
  for text in ["a,b", "a\rb", "a\nb"] { expect csv_cell(text) == "\"{text}\"" }
  expect csv_cell(`"a""`) == `"""a"""""`
}

test "a time is in UTC, and its fraction is dropped and never rounded" {
  (written, printed) = each(
    ("2027-01-01T00:59:59.999999999+01:00", "2026-12-31T23:59:59Z"),
    ("1969-12-31T23:59:59.5Z", "1969-12-31T23:59:59Z"),
    ("0000-01-01T00:00:00.1Z", "0000-01-01T00:00:00Z"),
    ("9999-12-31T23:59:59.9Z", "9999-12-31T23:59:59Z"),
  )

  decoded = decode("a,{written},0,1")
  expect records(runs_csv(decoded))[0][2] == printed
  expect records(dances_csv(decoded, greenwich.hive, none))[0][1] == printed
}

test "a dance's notes are joined in the table's order" {
  expect records(dances_csv(decode("a,{noon},0,1\na,{noon},0,4"), greenwich.hive, none))[0][13]
    == "no bearing: fewer than 3 runs were accepted; "
      + "uneven durations: line 3 is over three times the median"
}

fn expect_name_back(name: Str) {
  row = "\"{name.replace("\"", "\"\"")}\",{noon},0"
  decoded = decode("{row},1\n{row},NaN")
  expect records(runs_csv(decoded)).map(cells => (cells.size, cells[1]))
    == [(8, "{name}"), (8, "{name}")]
  expect records(dances_csv(decoded, greenwich.hive, none)).map(cells => (cells.size, cells[0]))
    == [(14, "{name}")]

  map = geojson(decoded, greenwich.hive, none)
  expect map.lines().size == 3
  expect json.parse(map).at("features").item(0).at("properties").at("dance").text() == name
}

// A name is read without the spaces around it, and with its accents joined to their letters.
test "any name comes back from every export" (text: Text) {
  name = unicode.nfc(unicode.trim(text))
  if not name.is_blank() { expect_name_back(name) }
}

test "a name comes back with the characters that CSV, JSON or a terminal treats specially" {
  for code in List.filled_by(0xa1, index => index)
      + [0x2028, 0x2029, 0x202e, 0xfeff, 0xffff, 0x1f41d] {
    special = Char.of(u32(code)) else panic("that's a character")
    expect_name_back("a{special}{special}b")
  }

  expect_name_back(
    each("\"", "\\", "null", "-", "=1+1", "\u{feff}a", "a\r\nb", "a\n\nb", "\\u0041")
  )
}

// A readable run with an empty name would be in two rows of csv: its dance's, and the last.
test "a name that's all space of any kind is no name" {
  for code in 0..=0x10ffff {
    space = Char.of(u32(code)) else continue
    if space.is_space() { expect decode("\"{space}\",{noon},0,1").dances.is_empty() }
  }
}
