// These tests go from a file's text to the printed report, and read the rules off what's printed.
import random
import tasks
import ./dances { Setup }
import ./fixtures { greenwich, header, noon }
import ./printed { TableDance, dances_in, line_numbers, notes_in, rejections_in }
import ./reader
import ./samples { Filming, Sample }

fn report_on(text: Str, setup: Setup) -> Text {
  render(dances.decode(reader.parse(text), setup), Calibration.read("0=0,1=1000"), none)
}

fn report_on_rows(rows: [Text], setup: Setup) -> Text { report_on(header + rows.join("\n"), setup) }

fn Filming.report(self, samples: [Sample]) -> Text {
  report_on_rows(samples.map(sample => sample.row(self)), @setup)
}

fn number_before(unit: Str, cell: Str) -> F64 {
  cell.cut_text(unit).0.to_float() else panic("the cell starts with a number")
}

fn degrees_apart(a: F64, b: F64) -> F64 { ((a - b + 180.0).floor_mod(360.0) - 180.0).abs() }

fn circular_mean(angles: [F64]) -> F64? {
  var east = 0.0, north = 0.0
  for angle in angles {
    east += angle.to_radians().sin()
    north += angle.to_radians().cos()
  }

  if east.hypot(north) < 1e-8 { none } else { east.atan2(north).to_degrees() }
}

test "every run is printed once, beside its own dance" (samples: List<Sample>, filming: Filming) {
  printed = filming.report(samples)
  var seen = List<Text>()
  for row in dances_in(printed) {
    for line in line_numbers(row.lines) { seen.push("{line} {row.dance}") }
  }

  for run in rejections_in(printed) { seen.push("{run.line} {run.dance}") }

  var expected = List<Text>()
  for index, sample in samples { expected.push("{index + 2} {sample.dance.name}") }
  expect seen.sorted() == expected.sorted()
}

test "a dance's figures come from just the lines beside it" (
  samples: List<Sample>,
  filming: Filming,
) {
  points = "N NNE NE ENE E ESE SE SSE S SSW SW WSW W WNW NW NNW".words().list()
  for row in dances_in(filming.report(samples)) {
    used = line_numbers(row.lines).map(line => samples[line - 2])
    if not used.is_empty() {
      seconds = F64(used.sum(sample => sample.tenths)) / 10.0 / F64(used.size)
      expect (number_before(" s", row.duration) - seconds).abs() < 0.00501
      expect (number_before(" m", row.distance) - seconds * 1000.0).abs() < 0.501
    }

    expect (row.bearing == "-") == (used.size < 3)
    if used.size < 3 { continue }

    bearings = used.map(
      sample => F64(sample.bearing(filming.truth) else panic("an unreadable run was accepted"))
    )
    mean = circular_mean(bearings) else panic("the accepted runs cancel out")
    var squares = 0.0
    for own in bearings { squares += degrees_apart(own, mean).powi(2) }
    expect (number_before("°", row.spread) - (squares / F64(used.size)).sqrt()).abs() < 0.500001

    bearing = number_before("°", row.bearing)
    point =
      points.find_where(label => row.bearing.ends_with(" {label}")) else panic("no such point")
    expect 0.0 <= bearing <= 359.0 and bearing == bearing.round()
    expect degrees_apart(bearing, mean) < 0.500001
    expect degrees_apart(bearing, F64(point) * 22.5) < 11.25
  }
}

// This knows nothing of how a heading is found. It allows half a degree for the bearing's rounding.
test "each run's verdict is true of the bearing that's printed for its dance" (
  samples: List<Sample>,
  filming: Filming,
) {
  printed = filming.report(samples)
  rejected = rejections_in(printed)
  for row in dances_in(printed) {
    if row.bearing == "-" { continue }
    for index, sample in samples {
      if sample.dance.name != row.dance { continue }
      own = sample.bearing(filming.truth) else continue
      apart = degrees_apart(F64(own), number_before("°", row.bearing))
      match rejected.first_where(run => run.line == "{index + 2}").map(run => run.reason) {
        none => expect apart < 45.500001
        some(reason) if reason.starts_with("reversed") => expect apart > 134.499999
        some(reason) => expect reason.starts_with("outlier") and 44.499999 < apart < 135.500001
      }
    }
  }
}

// These follow README.md's "How a dance is decoded", in plain degrees.
fn model_group(end: F64, dance: [F64]) -> List<F64> {
  half = dance.filter(other => degrees_apart(other, end) < 89.99999999)
  start = circular_mean(half) else return []
  var group = dance.filter(other => is_near(other, start))
  loop {
    center = circular_mean(group) else return []
    next = dance.filter(other => is_near(other, center))
    if next == group { return group }
    group = next
  }
}

fn model_verdict(bearing: F64, dance: [F64]) -> Text {
  doubled = circular_mean(dance.map(other => 2.0 * other)) else return "undecided"
  groups = [0.0, 180.0]
    .map(turn => model_group(doubled / 2.0 + turn, dance))
    .sorted_by(group => group.size)
  if groups[0].size == groups[1].size and groups[0] != groups[1] { return "undecided" }

  heading = circular_mean(groups[1]) else return "undecided"
  along = groups[1].size
  against = dance.count(other => is_near(other, heading + 180.0))
  if along <= against or along <= dance.size - along - against { return "undecided" }
  if is_near(bearing, heading) { return "accepted" }
  if is_near(bearing, heading + 180.0) { "reversed" } else { "outlier" }
}

fn is_near(a: F64, b: F64) -> Bool { degrees_apart(a, b) < 45.00000001 }

test "each run gets a plain model's verdict, and a rejected one shows its own bearing" (
  samples: List<Sample>,
  filming: Filming,
) {
  rejected = rejections_in(filming.report(samples))
  for index, sample in samples {
    reason = rejected.first_where(run => run.line == "{index + 2}").map(run => run.reason)
    bearing = sample.bearing(filming.truth) else {
      expect reason == "unreadable: the angle isn't a number from -360 to 360"
      continue
    }

    dance = samples
      .filter(other => other.dance == sample.dance)
      .filter_map(other => other.bearing(filming.truth).map(degrees => F64(degrees)))
    verdict = model_verdict(F64(bearing), dance)
    expect reason.map(text => "{text.cut_text("°").0}")
      == if verdict == "accepted" { none } else { "{verdict}: points {bearing}" }
  }
}

fn notes_on(name: Str, printed: Str) -> List<Text> {
  notes_in(printed).filter(row => row.dance == name).map(row => row.note)
}

test "a narrow lead is noted just when the report shows one" (
  samples: List<Sample>,
  filming: Filming,
) {
  printed = filming.report(samples)
  rejected = rejections_in(printed)
  for row in dances_in(printed) {
    reversed = rejected.count(run => run.dance == row.dance and run.reason.starts_with("reversed"))
    expect notes_on(row.dance, printed).any(note => note.starts_with("narrow lead"))
      == (row.bearing != "-" and line_numbers(row.lines).size == reversed + 1)
  }
}

test "uneven durations are noted just when the accepted lines show them" (
  samples: List<Sample>,
  filming: Filming,
) {
  printed = filming.report(samples)
  for row in dances_in(printed) {
    lines = line_numbers(row.lines)
    tenths = lines.map(line => samples[line - 2].tenths).sorted()
    overlong = lines.first_where(line => {
      own = samples[line - 2].tenths
      own == tenths.last() and own > 3 * tenths[(tenths.size - 1) / 2]
    })

    expect notes_on(row.dance, printed).first_where(note => note.starts_with("uneven"))
      == overlong.map(line => "uneven durations: line {line} is over three times the median")
  }
}

// Which of several equally long runs comes first depends on the order, so this keeps its duration.
fn without_line_number(note: Str, rows: [Text]) -> Text {
  rest = note.strip_prefix("uneven durations: line ") else return note
  line = rest.cut(' ').0.to_int() else panic("the note has a line")
  duration = rows[line - 2].cut_last(',').1 else panic("a row ends with its duration")
  note.replace("{line}", duration)
}

// Returns every row of the report, with each line number replaced by that line of the file.
fn findings(rows: [Text], setup: Setup) -> List<Text> {
  printed = report_on_rows(rows, setup)
  var found = notes_in(printed).map(row => "{row.dance} | {without_line_number(row.note, rows)}")
  for row in dances_in(printed) {
    accepted = line_numbers(row.lines).map(line => rows[line - 2]).sorted()
    found.push("{TableDance { ..row, lines: accepted.join(" | ") }}")
  }

  for run in rejections_in(printed) {
    line = run.line.to_int() else panic("a rejected run has a line")
    found.push("{rows[line - 2]} | {run.dance} | {run.reason}")
  }

  found.sorted()
}

test "the order of the rows changes only the line numbers and the order of the report" (
  samples: List<Sample>,
  filming: Filming,
  seed: u64,
) {
  rows = samples.map(sample => sample.row(filming))
  var shuffled = copy rows, rng = random.new(seed)
  rng.shuffle(edit shuffled)
  by_duration = samples.sorted_by(sample => sample.tenths).map(sample => sample.row(filming))
  for reordered in [shuffled, rows.reversed(), by_duration] {
    expect findings(reordered, filming.setup) == findings(rows, filming.setup)
  }
}

test "a mean duration that's halfway between two figures is printed alike in any order" {
  durations = each("1.87 1.86 1.74 1.47", "0.5 0.1 0.6 0.1")
  rows = durations.words().map(duration => "a,{noon},0,{duration}")
  expect findings(rows.reversed(), greenwich) == findings(rows, greenwich)
}

test "a damaged file never crashes or hangs the program" (position: u16, new_byte: u8?) {
  var input =
    copy "{header}a,{noon},10,1\n\"a\",{noon},-5.5,1e1\r\na,{noon},190,.5\na,{noon},0,1".bytes
  index = Int(position) % input.size
  if new_byte is some(byte) { input[index] = byte } else { input.truncate(index) }
  _ = tasks.isolated(
    limits: tasks.Limits { cpu: :total(1s), memory: 1 << 28 },
    () => report_on(input.utf8_lossy(), greenwich).size catch _ { 0 },
  )
}
