// These tests go from a file's text to the printed report, and read the rules off what's printed.
import random
import tasks
import ./runs
import ./sun

// The sun is at 179.95° here, on the day and at the time that every test run was filmed.
const sun_azimuth = 179.95
const noon = "2026-06-13T12:00:00Z"
const header = "dance,time,angle,duration\n"

fn report_on(text: Str) -> Text {
  hive = sun.Location { latitude: 51.5, longitude: 0.0 }
  decoded = dances.decode(runs.parse(text), dances.Setup { hive, tilt: 0.0 })
  render(decoded, Calibration.read("0=0,1=1000"))
}

type Name = a | b | c
type Degrees = Int where 0 <= it < 360
type Wobble = Int where -30 <= it <= 30
type Tenths = Int where 1 <= it <= 9
type Kind = waggle(Wobble) | tight_waggle | return_run(Wobble) | stray(Degrees) | lost_by_tracker
data Sample { dance: Name, kind: Kind, tenths: Tenths }

fn Sample.angle(self, truth: Int) -> Int? {
  match @kind {
    :waggle(wobble) => (truth + wobble) % 360
    :tight_waggle => truth
    :return_run(wobble) => (truth + 180 + wobble) % 360
    :stray(degrees) => degrees
    :lost_by_tracker => none
  }
}

fn file_of(samples: [Sample], truth: Int) -> Text {
  var text: Text = header
  for sample in samples {
    angle = sample.angle(truth).map(degrees => "{degrees}") else "NaN"
    text.add("{sample.dance.name},{noon},{angle},0.{sample.tenths}\n")
  }

  text
}

// Returns the cells of each row under a title. Two or more spaces separate the cells.
fn rows_under(title: Str, printed: Str) -> List<List<Text>> {
  (_, some(rest)) = printed.cut_text("{title}\n") else return []
  rest.cut_text("\n\n").0.lines()[1..].map(row => {
    row.split_text("  ").filter(cell => not cell.is_blank()).map(cell => "{cell.trim()}")
  })
}

fn lines_of(dance_cells: [Text]) -> List<Int> {
  dance_cells[6].words().filter_map(word => word.to_int())
}

fn number_before(unit: Str, cell: Str) -> F64 {
  cell.cut_text(unit).0.to_float() else panic("the cell starts with a number")
}

fn degrees_apart(a: F64, b: F64) -> F64 { ((a - b + 180.0).floor_mod(360.0) - 180.0).abs() }

test "every run is printed once, beside its own dance" (samples: List<Sample>, truth: Degrees) {
  printed = report_on(file_of(samples, truth))
  var seen = List<Text>()
  for cells in rows_under("Dances", printed) {
    for line in lines_of(cells) { seen.push("{line} {cells[0]}") }
  }

  for cells in rows_under("Rejected runs", printed) { seen.push("{cells[0]} {cells[1]}") }

  var expected = List<Text>()
  for index, sample in samples { expected.push("{index + 2} {sample.dance.name}") }
  expect seen.sorted() == expected.sorted()
}

test "a dance's figures come from just the lines beside it" (
  samples: List<Sample>,
  truth: Degrees,
) {
  points = "N NNE NE ENE E ESE SE SSE S SSW SW WSW W WNW NW NNW".words().list()
  for cells in rows_under("Dances", report_on(file_of(samples, truth))) {
    used = lines_of(cells).map(line => samples[line - 2])
    if not used.is_empty() {
      seconds = F64(used.sum(sample => sample.tenths)) / 10.0 / F64(used.size)
      expect (number_before(" s", cells[3]) - seconds).abs() < 0.00501
      expect (number_before(" m", cells[4]) - seconds * 1000.0).abs() < 0.501
    }

    expect (cells[1] == "-") == (used.size < 3)
    if used.size < 3 { continue }

    var east = 0.0, north = 0.0
    for sample in used {
      angle = sample.angle(truth) else panic("an unreadable run was accepted")
      east += (sun_azimuth + F64(angle)).to_radians().sin()
      north += (sun_azimuth + F64(angle)).to_radians().cos()
    }

    bearing = number_before("°", cells[1])
    point = points.find_where(label => cells[1].ends_with(" {label}")) else panic("no such point")
    expect 0.0 <= bearing <= 359.0 and bearing == bearing.round()
    expect degrees_apart(bearing, east.atan2(north).to_degrees()) < 0.51
    expect degrees_apart(bearing, F64(point) * 22.5) < 11.25
  }
}

fn report_on_rows(rows: [Text]) -> Text { report_on(header + rows.join("\n")) }

// Returns every row of the report, with each line number replaced by that line of the file.
fn findings(rows: [Text]) -> List<Text> {
  printed = report_on_rows(rows)
  var found = rows_under("Notes", printed).map(cells => cells.join(" | "))
  for cells in rows_under("Dances", printed) {
    accepted = lines_of(cells).map(line => rows[line - 2]).sorted()
    found.push((cells[..6] + accepted).join(" | "))
  }

  for cells in rows_under("Rejected runs", printed) {
    line = cells[0].to_int() else panic("a rejected run has a line")
    found.push("{rows[line - 2]} | {cells[1]} | {cells[2]}")
  }

  found.sorted()
}

test "the order of the rows changes only the line numbers and the order of the report" (
  samples: List<Sample>,
  truth: Degrees,
  seed: u64,
) {
  rows = file_of(samples, truth).lines()[1..].map(row => "{row}")
  var shuffled = copy rows, rng = random.new(seed)
  rng.shuffle(edit shuffled)
  expect findings(shuffled) == findings(rows)
  expect findings(rows.reversed()) == findings(rows)
  expect findings(rows.sorted_by(row => row.cut_last(',').1 else "")) == findings(rows)
}

test "a mean duration that's halfway between two figures is printed alike in any order" {
  rows = ["1.87", "1.86", "1.74", "1.47"].map(duration => "a,{noon},0,{duration}")
  expect findings(rows.reversed()) == findings(rows)
}

test "a damaged file never crashes or hangs the program" (position: u16, new_byte: u8?) {
  var input =
    copy "{header}a,{noon},10,1\n\"a\",{noon},-5.5,1e1\r\na,{noon},190,.5\na,{noon},0,1".bytes
  index = Int(position) % input.size
  if new_byte is some(byte) { input[index] = byte } else { input.truncate(index) }
  _ = tasks.isolated(
    limits: tasks.Limits { cpu: :total(1s), memory: 1 << 28 },
    () => report_on(input.utf8_lossy()).size catch _ { 0 },
  )
}
