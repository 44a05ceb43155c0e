// These tests go from a file's text to an export, and read it back as another program would.
import json
import unicode
import ./compass { Bearing }
import ./fixtures { greenwich, header, measured, noon }
import ./headers { HeaderError }
import ./printed {
  CsvDance, CsvRun, TableDance, TableNote, TableRejection, dances_in, line_numbers, notes_in,
  records, rejections_in,
}
import ./reader
import ./report
import ./runs { Run }
import ./samples { Filming, Sample }
import ./stray_quotes { StrayQuoteError }

const plain_site = Site { hive: greenwich.hive, calibration: none, declination: none }

fn decode(rows: Str) -> Decoded { dances.decode(reader.parse(header + rows), greenwich) }

test "a file with no runs gives just the header, or a collection's first and last lines" {
  expect runs_csv(decode(""), none) == "line,dance,time,bearing,point,duration,verdict,problem\n"
  expect dances_csv(decode(""), plain_site)
    == "dance,start,bearing,point,spread,duration,distance,rough,latitude,longitude,runs,lines,"
      + "rejected,notes\n"
  expect geojson(decode(""), plain_site).lines()
    == [`{"type":"FeatureCollection","features":[`, `]}`]
}

test "a declination renames the bearing even if it's 0, or there are no runs" {
  expect runs_csv(decode(""), 0.0)
    == "line,dance,time,magnetic_bearing,point,duration,verdict,problem\n"
  expect dances_csv(decode(""), Site { ..plain_site, declination: 0.0 })
    .starts_with("dance,start,magnetic_bearing,point,")
  expect geojson(decode("x"), Site { ..plain_site, declination: 0.0 })
    .contains(`"start":null,"magnetic_bearing":null,"point":null,`)
}

test "a cell is quoted only for a comma, a quote or a line break" {
  plain = ["", " a b ", "a;b\t'c'\\", "=1+1", "\u{feff}a", "\u{0}\u{1b}\u{85}\u{2028}"]
  for text in plain { expect csv_cell(text) == text }
  for text in ["a,b", "a\rb", "a\nb"] { expect csv_cell(text) == "\"{text}\"" }
  expect csv_cell(`"a""`) == `"""a"""""`
}

test "a time is in UTC, and its fraction is dropped and never rounded" {
  (written, printed) = each(
    ("2027-01-01T00:59:59.999999999+01:00", "2026-12-31T23:59:59Z"),
    ("1969-12-31T23:59:59.5Z", "1969-12-31T23:59:59Z"),
    ("0000-01-01T00:00:00.1Z", "0000-01-01T00:00:00Z"),
    ("9999-12-31T23:59:59.9Z", "9999-12-31T23:59:59Z"),
  )

  decoded = decode("a,{written},0,1")
  expect records<CsvRun>(runs_csv(decoded, none))[0].time == printed
  expect records<CsvDance>(dances_csv(decoded, plain_site))[0].start == printed
}

test "a dance's notes are joined in the table's order" {
  expect records<CsvDance>(dances_csv(decode("a,{noon},0,1\na,{noon},0,4"), plain_site))[0].notes
    == "no bearing: fewer than 3 runs were accepted; "
      + "uneven durations: line 3 is over three times the median"
}

// `decoded` has one dance, with an accepted run and an unreadable one.
fn expect_name_in_exports(decoded: Decoded, name: Str) {
  expect records<CsvRun>(runs_csv(decoded, none)).map(run => run.dance) == ["{name}", "{name}"]
  expect records<CsvDance>(dances_csv(decoded, plain_site)).map(row => row.dance) == ["{name}"]

  map = geojson(decoded, plain_site)
  expect map.lines().size == 3
  expect json.parse(map).at("features").item(0).at("properties").at("dance").text() == name
}

// This goes around the reader, so that it can try a name that no file could hold.
fn expect_name_back(name: Str) {
  input = [
    Run { line: 2, dance: name, reading: measured(0.0, 1.0) },
    Run { line: 3, dance: name, reading: :unreadable(:bad_duration) },
  ]

  expect_name_in_exports(dances.decode(input, greenwich), name)
}

fn expect_name_back_from_file(name: Str) {
  row = "\"{name.replace("\"", "\"\"")}\",{noon},0"
  expect_name_in_exports(decode("{row},1\n{row},NaN"), name)
}

// A name is read without the spaces around it, and with its accents joined to their letters.
fn as_read(text: Str) -> Text { unicode.nfc(unicode.trim(text)) }

test "any name comes back from every export" (text: Text) {
  for name in [text, as_read(text)] {
    if not name.is_empty() { expect_name_back(name) }
  }
}

test "a name that the reader would take for swallowed rows comes back too" {
  expect_name_back(
    each(",,,\na", "time,dance,time,angle,duration\na", ",\n,", "a,{noon},0,1\r\nb,{noon},0,1")
  )
}

test "a name in a file reaches every export, unless it's taken for swallowed rows" (text: Text) {
  name = as_read(text)
  if name.is_blank() { return }

  var is_refused = false
  expect_name_back_from_file(name) catch e {
    if e is not StrayQuoteError(_) | HeaderError { problem: :repeated_column(_), .. } { fail e }
    is_refused = true
  }

  expect not is_refused or (name.has('\n') and name.has(','))
}

test "a name comes back with the characters that CSV, JSON or a terminal treats specially" {
  for code in List.filled_by(0xa1, index => index)
      + [0x2028, 0x2029, 0x202e, 0xfeff, 0xffff, 0x1f41d] {
    special = Char.of(u32(code)) else panic("that's a character")
    expect_name_back_from_file("a{special}{special}b")
  }

  expect_name_back_from_file(
    each("\"", "\\", "null", "-", "=1+1", "\u{feff}a", "a\r\nb", "a\n\nb", "a,b\nc,d", "\\u0041")
  )
}

// A readable run with an empty name would be in two rows of csv: its dance's, and the last.
test "a name that's all space of any kind is no name" {
  for code in 0..=0x10ffff {
    space = Char.of(u32(code)) else continue
    if space.is_space() { expect decode("\"{space}\",{noon},0,1").dances.is_empty() }
  }
}

// From 0.1 to 0.9 s, these give distances inside and outside the points, below 0 and over 100 km.
table Scale | points: Str {
  absent    | ""
  near      | "0.3=100,0.7=900"
  far       | "0.1=0,0.4=100000"
}

// What each format prints for one file. `dances` and `runs` are the rows of csv and of runs.
data Outputs { table: Text, dances: List<CsvDance>, geojson: Text, runs: List<CsvRun> }

fn Outputs.new(
  samples: [Sample],
  filming: Filming,
  scale: Scale,
  declination: Declination? = none,
) -> Outputs {
  // A row of one cell is a run with no dance.
  rows = samples.map(sample => if sample.delay % 7 == 6 { "x" } else { sample.row(filming) })
  decoded = dances.decode(reader.parse(header + rows.join("\n")), filming.setup)
  site = Site { hive: filming.setup.hive, calibration: Calibration.read(scale.points), declination }
  Outputs {
    table: report.render(decoded, site.calibration, declination),
    dances: records<CsvDance>(dances_csv(decoded, site)),
    geojson: geojson(decoded, site),
    runs: records<CsvRun>(runs_csv(decoded, declination)),
  }
}

// Writes a cell as the table does.
fn with_unit(cell: Str, unit: Str) -> Text {
  if cell.is_empty() { "-" } else { "{cell}{unit}" }
}

test "csv has the table's dances, figures and notes" (
  samples: List<Sample>,
  filming: Filming,
  scale: Scale,
  declination: Declination?,
) {
  outputs = Outputs(samples, filming, scale, declination)
  var figures = List<TableDance>(), explained = List<TableNote>()
  for row in outputs.dances {
    if row.dance.is_empty() { continue }
    expect if row.distance.is_empty() { row.rough == "" } else { row.rough is "true" | "false" }
    mark = if row.rough == "true" { "~" } else { "" }
    figures.push(TableDance {
      dance: row.dance,
      bearing: with_unit(row.bearing, "° {row.point}"),
      spread: with_unit(row.spread, "°"),
      duration: with_unit(row.duration, " s"),
      distance: with_unit("{mark}{row.distance}", " m"),
      runs: row.runs,
      lines: with_unit(row.lines, ""),
    })

    for note in row.notes.split_text("; ") {
      if not note.is_empty() { explained.push(TableNote { dance: row.dance, note }) }
    }
  }

  expect figures == dances_in(outputs.table)
  expect explained == notes_in(outputs.table)
}

test "runs has each run once, with its own figures and the table's verdict" (
  samples: List<Sample>,
  filming: Filming,
) {
  outputs = Outputs(samples, filming, :absent)
  rejected = rejections_in(outputs.table)
  expect outputs.runs.size == samples.size
  for index, run in outputs.runs {
    expect run.line == "{index + 2}"

    sample = samples[index]
    listed = rejected.first_where(row => row.line == run.line)
    if run.verdict == "unreadable" {
      reason = "unreadable: {run.problem}"
      expect listed == TableRejection { line: run.line, dance: with_unit(run.dance, ""), reason }
      expect [run.time, run.bearing, run.point, run.duration].all(cell => cell.is_empty())
      continue
    }

    expect run.dance == sample.dance.name and run.problem == ""
    expect time.parse(run.time) == Moment.from_seconds(filming.start + sample.delay)
    expect run.bearing.to_int() == sample.bearing(filming.truth)
    expect run.duration == "0.{sample.tenths}0"
    match listed {
      some(row) =>
        expect row.reason.starts_with("{run.verdict}: points {run.bearing}° {run.point},")
      none => expect run.verdict == "accepted"
    }
  }
}

test "csv has each run once, with the dance and the verdict that runs gives it" (
  samples: List<Sample>,
  filming: Filming,
) {
  outputs = Outputs(samples, filming, :absent)
  var listed = 0
  for index, row in outputs.dances {
    own = outputs.runs.filter(run => run.dance == row.dance)
    accepted = own.filter(run => run.verdict == "accepted").map(run => run.line)
    rejected = own.filter(run => run.verdict != "accepted").map(run => "{run.line}:{run.verdict}")
    expect row.lines == accepted.join(" ") and row.rejected == rejected.join(" ")
    expect row.start == (own.map(run => run.time).filter(filmed => filmed != "").min() else "")
    if row.dance.is_empty() {
      expect index == outputs.dances.size - 1 and not own.is_empty()
    }

    listed += own.size
  }

  expect listed == samples.size
}

test "a goal comes from its row's printed bearing and distance" (
  samples: List<Sample>,
  filming: Filming,
  scale: Scale,
  declination: Declination?,
) {
  for row in Outputs(samples, filming, scale, declination).dances {
    if row.bearing.to_int() is some(bearing)
        and row.distance.to_float() is some(meters)
        and meters <= 1e5 {
      expected = goal.find(filming.setup.hive, bearing, declination, :calibrated(meters))
        else panic("it's within 100 km")
      expect (row.latitude, row.longitude) == ("{expected.latitude}", "{expected.longitude}")
    } else {
      expect row.latitude == "" and row.longitude == ""
    }
  }
}

// Writes a JSON value as csv does.
fn as_cell(node: json.Node, separator: Str = " ") -> Text {
  match node.value() {
    :null => ""
    :bool(flag) => "{flag}"
    :number(text) | :text(text) => text
    :list(items) => items.map(item => as_cell(item)).join(separator)
    :object(_) | :missing | :raw => panic("csv has no such value")
  }
}

// Returns a point's longitude and then its latitude, which is GeoJSON's order.
fn coordinates(place: json.Node) -> (Text, Text) {
  if place.value() is :null { return ("", "") }
  pair = place.at("coordinates")
  (as_cell(pair.item(0)), as_cell(pair.item(1)))
}

test "geojson has a feature for each row of csv, with the same values" (
  samples: List<Sample>,
  filming: Filming,
  scale: Scale,
  declination: Declination?,
) {
  outputs = Outputs(samples, filming, scale, declination)
  collection = json.parse(outputs.geojson)
  bearing = if declination is none { "bearing" } else { "magnetic_bearing" }
  var rows = List<CsvDance>()
  for feature in collection.at("features").items() {
    properties = feature.at("properties")
    expect properties.entries().map(member => "{member.name}").join(" ")
      == "dance start {bearing} point spread duration distance rough runs lines rejected notes"

    (longitude, latitude) = coordinates(feature.at("geometry"))
    rows.push(CsvDance {
      dance: as_cell(properties.at("dance")),
      start: as_cell(properties.at("start")),
      bearing: as_cell(properties.at(bearing)),
      point: as_cell(properties.at("point")),
      spread: as_cell(properties.at("spread")),
      duration: as_cell(properties.at("duration")),
      distance: as_cell(properties.at("distance")),
      rough: as_cell(properties.at("rough")),
      latitude,
      longitude,
      runs: as_cell(properties.at("runs")),
      lines: as_cell(properties.at("lines")),
      rejected: as_cell(properties.at("rejected")),
      notes: as_cell(properties.at("notes"), "; "),
    })
  }

  expect rows == outputs.dances
  expect outputs.geojson.lines().size == rows.size + 2
}

fn without_bearing_or_goal(row: CsvDance) -> CsvDance {
  CsvDance { ..row, bearing: "", point: "", latitude: "", longitude: "" }
}

fn without_bearing(run: CsvRun) -> CsvRun { CsvRun { ..run, bearing: "", point: "" } }

test "a declination changes only the bearings, their points and the goals" (
  samples: List<Sample>,
  filming: Filming,
  scale: Scale,
  declination: Declination,
) {
  plain = Outputs(samples, filming, scale)
  magnetic = Outputs(samples, filming, scale, declination)
  expect magnetic.dances.map(without_bearing_or_goal) == plain.dances.map(without_bearing_or_goal)
  expect magnetic.runs.map(without_bearing) == plain.runs.map(without_bearing)
  expect magnetic.table.lines().last_items(2)
    == [plain.table.lines().last_items(1)[0], "Bearings are from magnetic north."]
}

// Whether one who sets this bearing on a compass walks the runs' mean way, to half a degree.
fn leads_along(bearing: Str, point: Str, declination: Declination, true_bearings: [Int]) -> Bool {
  setting = Bearing.of(bearing.to_int() else return false) else return false
  var ahead = 0.0, aside = 0.0
  for degrees in true_bearings {
    turn = (F64(degrees) - (declination + F64(setting))).to_radians()
    ahead += turn.cos()
    aside += turn.sin()
  }

  aside.atan2(ahead).to_degrees().abs() < 0.500001 and point == compass.nearest_point(setting).label
}

test "with a declination, each bearing is the one to set on a compass" (
  samples: List<Sample>,
  filming: Filming,
  declination: Declination,
) {
  outputs = Outputs(samples, filming, :absent, declination)
  rejected = rejections_in(outputs.table)
  for index, run in outputs.runs {
    if run.verdict == "unreadable" { continue }
    own = samples[index].bearing(filming.truth) else panic("the run was read")
    expect leads_along(run.bearing, run.point, declination, [own])
    points = " points {run.bearing}° {run.point},"
    expect run.verdict == "accepted"
      or rejected.any(row => row.line == run.line and row.reason.contains(points))
  }

  for row in outputs.dances {
    lines = line_numbers(row.lines)
    accepted = lines.filter_map(line => samples[line - 2].bearing(filming.truth))
    expect if lines.size < 3 {
      row.bearing == ""
    } else {
      leads_along(row.bearing, row.point, declination, accepted)
    }
  }
}
