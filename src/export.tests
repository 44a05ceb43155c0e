// These tests go from a file's text to an export, and read it back as another program would.
import csv
import json
import unicode
import ./compass { Bearing }
import ./fixtures { greenwich, header, noon }
import ./printed {
  TableDance, TableNote, TableRejection, dances_in, line_numbers, notes_in, rejections_in,
}
import ./reader
import ./report
import ./samples { Filming, Sample }
import ./stray_quotes { StrayQuoteError }

const plain_site = Site { hive: greenwich.hive, calibration: none, declination: none }

fn decode(rows: Str) -> Decoded { dances.decode(reader.parse(header + rows), greenwich) }

// Returns the cells of each row below the header.
fn records(text: Str) -> List<List<Text>> { copy csv.rows(text, ',')[1..] }

test "a file with no runs gives just the header, or a collection's first and last lines" {
  expect runs_csv(decode(""), none) == "line,dance,time,bearing,point,duration,verdict,problem\n"
  expect dances_csv(decode(""), plain_site)
    == "dance,start,bearing,point,spread,duration,distance,rough,latitude,longitude,runs,lines,"
      + "rejected,notes\n"
  expect geojson(decode(""), plain_site).lines()
    == [`{"type":"FeatureCollection","features":[`, `]}`]
}

test "a declination renames the bearing even if it's 0, or there are no runs" {
  expect runs_csv(decode(""), 0.0)
    == "line,dance,time,magnetic_bearing,point,duration,verdict,problem\n"
  expect dances_csv(decode(""), Site { ..plain_site, declination: 0.0 })
    .starts_with("dance,start,magnetic_bearing,point,")
  expect geojson(decode("x"), Site { ..plain_site, declination: 0.0 })
    .contains(`"start":null,"magnetic_bearing":null,"point":null,`)
}

test "a cell is quoted only for a comma, a quote or a line break" {
  plain = ["", " a b ", "a;b\t'c'\\", "=1+1", "\u{feff}a", "\u{0}\u{1b}\u{85}\u{2028}"]
  for text in plain { expect csv_cell(text) == text }
  for text in ["a,b", "a\rb", "a\nb"] { expect csv_cell(text) == "\"{text}\"" }
  expect csv_cell(`"a""`) == `"""a"""""`
}

test "a time is in UTC, and its fraction is dropped and never rounded" {
  (written, printed) = each(
    ("2027-01-01T00:59:59.999999999+01:00", "2026-12-31T23:59:59Z"),
    ("1969-12-31T23:59:59.5Z", "1969-12-31T23:59:59Z"),
    ("0000-01-01T00:00:00.1Z", "0000-01-01T00:00:00Z"),
    ("9999-12-31T23:59:59.9Z", "9999-12-31T23:59:59Z"),
  )

  decoded = decode("a,{written},0,1")
  expect records(runs_csv(decoded, none))[0][2] == printed
  expect records(dances_csv(decoded, plain_site))[0][1] == printed
}

test "a dance's notes are joined in the table's order" {
  expect records(dances_csv(decode("a,{noon},0,1\na,{noon},0,4"), plain_site))[0][13]
    == "no bearing: fewer than 3 runs were accepted; "
      + "uneven durations: line 3 is over three times the median"
}

fn expect_name_back(name: Str) {
  row = "\"{name.replace("\"", "\"\"")}\",{noon},0"
  decoded = decode("{row},1\n{row},NaN")
  expect records(runs_csv(decoded, none)).map(cells => (cells.size, cells[1]))
    == [(8, "{name}"), (8, "{name}")]
  expect records(dances_csv(decoded, plain_site)).map(cells => (cells.size, cells[0]))
    == [(14, "{name}")]

  map = geojson(decoded, plain_site)
  expect map.lines().size == 3
  expect json.parse(map).at("features").item(0).at("properties").at("dance").text() == name
}

// A name is read without the spaces around it, and with its accents joined to their letters.
test "any name comes back from every export" (text: Text) {
  name = unicode.nfc(unicode.trim(text))
  if name.is_blank() { return }

  // One that looks like rows between stray quotes is refused, so it never reaches an export.
  expect_name_back(name) catch StrayQuoteError(_) { expect name.has('\n') and name.has(',') }
}

test "a name comes back with the characters that CSV, JSON or a terminal treats specially" {
  for code in List.filled_by(0xa1, index => index)
      + [0x2028, 0x2029, 0x202e, 0xfeff, 0xffff, 0x1f41d] {
    special = Char.of(u32(code)) else panic("that's a character")
    expect_name_back("a{special}{special}b")
  }

  expect_name_back(
    each("\"", "\\", "null", "-", "=1+1", "\u{feff}a", "a\r\nb", "a\n\nb", "a,b\nc,d", "\\u0041")
  )
}

// A readable run with an empty name would be in two rows of csv: its dance's, and the last.
test "a name that's all space of any kind is no name" {
  for code in 0..=0x10ffff {
    space = Char.of(u32(code)) else continue
    if space.is_space() { expect decode("\"{space}\",{noon},0,1").dances.is_empty() }
  }
}

// From 0.1 to 0.9 s, these give distances inside and outside the points, below 0 and over 100 km.
table Scale | points: Str {
  absent    | ""
  near      | "0.3=100,0.7=900"
  far       | "0.1=0,0.4=100000"
}

// What each format prints for one file. `dances` and `runs` are the rows of csv and of runs.
data Outputs { table: Text, dances: List<List<Text>>, geojson: Text, runs: List<List<Text>> }

fn Outputs.new(
  samples: [Sample],
  filming: Filming,
  scale: Scale,
  declination: Declination? = none,
) -> Outputs {
  // A row of one cell is a run with no dance.
  rows = samples.map(sample => if sample.delay % 7 == 6 { "x" } else { sample.row(filming) })
  decoded = dances.decode(reader.parse(header + rows.join("\n")), filming.setup)
  site = Site { hive: filming.setup.hive, calibration: Calibration.read(scale.points), declination }
  Outputs {
    table: report.render(decoded, site.calibration, declination),
    dances: records(dances_csv(decoded, site)),
    geojson: geojson(decoded, site),
    runs: records(runs_csv(decoded, declination)),
  }
}

// Writes a cell as the table does.
fn with_unit(cell: Str, unit: Str) -> Text {
  if cell.is_empty() { "-" } else { "{cell}{unit}" }
}

test "csv has the table's dances, figures and notes" (
  samples: List<Sample>,
  filming: Filming,
  scale: Scale,
  declination: Declination?,
) {
  outputs = Outputs(samples, filming, scale, declination)
  var figures = List<TableDance>(), explained = List<TableNote>()
  for cells in outputs.dances {
    [name, _, bearing, point, spread, duration, distance, rough, _, _, count, lines, _, noted] =
      cells[..] else panic("a row has 14 cells")
    if name.is_empty() { continue }
    expect if distance.is_empty() { rough == "" } else { rough is "true" | "false" }
    figures.push(TableDance {
      dance: name,
      bearing: with_unit(bearing, "° {point}"),
      spread: with_unit(spread, "°"),
      duration: with_unit(duration, " s"),
      distance: with_unit(if rough == "true" { "~{distance}" } else { distance }, " m"),
      runs: count,
      lines: with_unit(lines, ""),
    })

    for note in noted.split_text("; ") {
      if not note.is_empty() { explained.push(TableNote { dance: name, note }) }
    }
  }

  expect figures == dances_in(outputs.table)
  expect explained == notes_in(outputs.table)
}

test "runs has each run once, with its own figures and the table's verdict" (
  samples: List<Sample>,
  filming: Filming,
) {
  outputs = Outputs(samples, filming, :absent)
  rejected = rejections_in(outputs.table)
  expect outputs.runs.size == samples.size
  for index, cells in outputs.runs {
    [line, name, filmed, bearing, point, duration, verdict, problem] =
      cells[..] else panic("a row has 8 cells")
    expect line == "{index + 2}"

    sample = samples[index]
    listed = rejected.first_where(row => row.line == line)
    if verdict == "unreadable" {
      expect listed
        == TableRejection { line, dance: with_unit(name, ""), reason: "unreadable: {problem}" }
      expect [filmed, bearing, point, duration].all(cell => cell.is_empty())
      continue
    }

    expect name == sample.dance.name and problem == ""
    expect time.parse(filmed) == Moment.from_seconds(filming.start + sample.delay)
    expect bearing.to_int() == sample.bearing(filming.truth) and duration == "0.{sample.tenths}0"
    match listed {
      some(row) => expect row.reason.starts_with("{verdict}: points {bearing}° {point},")
      none => expect verdict == "accepted"
    }
  }
}

test "csv has each run once, with the dance and the verdict that runs gives it" (
  samples: List<Sample>,
  filming: Filming,
) {
  outputs = Outputs(samples, filming, :absent)
  var listed = 0
  for index, cells in outputs.dances {
    own = outputs.runs.filter(run => run[1] == cells[0])
    accepted = own.filter(run => run[6] == "accepted").map(run => run[0])
    rejected = own.filter(run => run[6] != "accepted").map(run => "{run[0]}:{run[6]}")
    expect cells[11] == accepted.join(" ") and cells[12] == rejected.join(" ")
    expect cells[1] == (own.map(run => run[2]).filter(filmed => filmed != "").min() else "")
    if cells[0].is_empty() {
      expect index == outputs.dances.size - 1 and not own.is_empty()
    }

    listed += own.size
  }

  expect listed == samples.size
}

test "a goal comes from its row's printed bearing and distance" (
  samples: List<Sample>,
  filming: Filming,
  scale: Scale,
  declination: Declination?,
) {
  for cells in Outputs(samples, filming, scale, declination).dances {
    if cells[2].to_int() is some(bearing)
        and cells[6].to_float() is some(meters)
        and meters <= 1e5 {
      expected = goal.find(filming.setup.hive, bearing, declination, :calibrated(meters))
        else panic("it's within 100 km")
      expect (cells[8], cells[9]) == ("{expected.latitude}", "{expected.longitude}")
    } else {
      expect cells[8] == "" and cells[9] == ""
    }
  }
}

// Writes a JSON value as csv does.
fn as_cell(node: json.Node, separator: Str = " ") -> Text {
  match node.value() {
    :null => ""
    :bool(flag) => "{flag}"
    :number(text) | :text(text) => text
    :list(items) => items.map(item => as_cell(item)).join(separator)
    :object(_) | :missing | :raw => panic("csv has no such value")
  }
}

test "geojson has a feature for each row of csv, with the same values" (
  samples: List<Sample>,
  filming: Filming,
  scale: Scale,
  declination: Declination?,
) {
  outputs = Outputs(samples, filming, scale, declination)
  collection = json.parse(outputs.geojson)
  var rows = List<List<Text>>()
  for feature in collection.at("features").items() {
    var cells = List<Text>()
    for member in feature.at("properties").entries() {
      cells.push(as_cell(member.value, if member.name == "notes" { "; " } else { " " }))
    }

    place = feature.at("geometry")
    for axis in [0, 1] {
      cells.insert(
        8,
        if place.value() is :null { "" } else { as_cell(place.at("coordinates").item(axis)) },
      )
    }

    rows.push(cells)
  }

  expect rows == outputs.dances
  expect outputs.geojson.lines().size == rows.size + 2
}

// Returns the rows with nothing in these columns.
fn blanked(rows: [List<Text>], columns: [Int]) -> List<List<Text>> {
  rows.map(cells => List.filled_by(cells.size, at => if columns.has(at) { "" } else { cells[at] }))
}

test "a declination changes only the bearings, their points and the goals" (
  samples: List<Sample>,
  filming: Filming,
  scale: Scale,
  declination: Declination,
) {
  plain = Outputs(samples, filming, scale)
  magnetic = Outputs(samples, filming, scale, declination)
  expect blanked(magnetic.dances, [2, 3, 8, 9]) == blanked(plain.dances, [2, 3, 8, 9])
  expect blanked(magnetic.runs, [3, 4]) == blanked(plain.runs, [3, 4])
  expect magnetic.table.lines().last_items(2)
    == [plain.table.lines().last_items(1)[0], "Bearings are from magnetic north."]
}

// Whether one who sets this bearing on a compass walks the runs' mean way, to half a degree.
fn leads_along(bearing: Str, point: Str, declination: Declination, true_bearings: [Int]) -> Bool {
  setting = Bearing.of(bearing.to_int() else return false) else return false
  var ahead = 0.0, aside = 0.0
  for degrees in true_bearings {
    turn = (F64(degrees) - (declination + F64(setting))).to_radians()
    ahead += turn.cos()
    aside += turn.sin()
  }

  aside.atan2(ahead).to_degrees().abs() < 0.500001 and point == compass.nearest_point(setting).label
}

test "with a declination, each bearing is the one to set on a compass" (
  samples: List<Sample>,
  filming: Filming,
  declination: Declination,
) {
  outputs = Outputs(samples, filming, :absent, declination)
  rejected = rejections_in(outputs.table)
  for index, cells in outputs.runs {
    [line, _, _, bearing, point, _, verdict, _] = cells[..] else panic("a row has 8 cells")
    if verdict == "unreadable" { continue }
    own = samples[index].bearing(filming.truth) else panic("the run was read")
    expect leads_along(bearing, point, declination, [own])
    expect verdict == "accepted"
      or rejected.any(
        row => row.line == line and row.reason.contains(" points {bearing}° {point},")
      )
  }

  for cells in outputs.dances {
    lines = line_numbers(cells[11])
    accepted = lines.filter_map(line => samples[line - 2].bearing(filming.truth))
    expect if lines.size < 3 {
      cells[2] == ""
    } else {
      leads_along(cells[2], cells[3], declination, accepted)
    }
  }
}
