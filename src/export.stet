// Writes the decoded dances for other programs to read. Unlike the table, an export keeps every
// character of a dance's name.
import json
import time
import ./calibration { Calibration, Distance }
import ./compass { Declination }
import ./dances { Course, Dance, Decoded, Reason, Rejection, RunFigures }
import ./goal { Goal }
import ./notes
import ./sun { Location }

const csv_specials = ascii_set(",\"\r\n")

// csv.Writer isn't used, since it also quotes a name that starts with a byte order mark.
fn csv_cell(text: Str) -> Text {
  if text.find_in(csv_specials) is none { text } else { "\"{text.replace("\"", "\"\"")}\"" }
}

fn csv_line(cells: [Text]) -> Text { cells.map(cell => csv_cell(cell)).join(",") + "\n" }

fn time_text(moment: Moment) -> Text { time.Timestamp.of(moment).format_fixed(0) }

// A magnetic bearing goes by another name, so that nobody takes it for a true one.
fn bearing_name(declination: Declination?) -> Str {
  if declination is none { "bearing" } else { "magnetic_bearing" }
}

type Verdict = accepted(RunFigures) | rejected(Reason)

data RunRow { line: Int, dance: Str, verdict: Verdict }

spec fn times_shown(rows: [RunRow], name: Str, line: Int, is_accepted: Bool) -> Int {
  rows.count(
    row => row.dance == name and row.line == line and (row.verdict is :accepted(_)) == is_accepted
  )
}

fn run_rows(decoded: Decoded) -> List<RunRow> {
  // No run is lost, repeated or moved to another dance, or changes between accepted and rejected.
  claim every name: Text {
    every line: Int {
      times_shown(result, name, line, true) == dances.times_accepted(decoded.dances, name, line)
        and times_shown(result, name, line, false)
          == dances.times_rejected(decoded.rejected, name, line)
    }
  }

  claim every i in 1..result.size { result[i - 1].line <= result[i].line }

  var rows = List<RunRow>()
  for done, dance in decoded.dances {
    for at, run in dance.accepted {
      invariant every name: Text {
        every line: Int {
          times_shown(rows, name, line, true)
              == dances.times_accepted(decoded.dances[..done], name, line)
                + (if dance.name == name {
                  dances.times_aimed(dance.accepted[..at], line)
                } else {
                  0
                })
            and times_shown(rows, name, line, false) == 0
        }
      }

      rows.push(RunRow { line: run.line, dance: dance.name, verdict: :accepted(run.figures()) })
    }
  }

  for at, run in decoded.rejected {
    invariant every name: Text {
      every line: Int {
        times_shown(rows, name, line, true) == dances.times_accepted(decoded.dances, name, line)
          and times_shown(rows, name, line, false)
            == dances.times_rejected(decoded.rejected[..at], name, line)
      }
    }

    rows.push(RunRow { line: run.line, dance: run.dance, verdict: :rejected(run.reason) })
  }

  rows.sort_by(row => row.line)
  rows
}

fn figure_cells(run: RunFigures, declination: Declination?) -> List<Text> {
  spec shown = compass.bearing_of(run.direction, declination)
  claim result[1] == "{shown}" and result[2] == compass.nearest_point(shown).label

  bearing = compass.bearing_of(run.direction, declination)
  point = compass.nearest_point(bearing)
  [time_text(run.filmed), "{bearing}", point.label, run.duration.to_fixed(2)]
}

fn RunRow.cells(self, declination: Declination?) -> List<Text> {
  details: List<Text> = match @verdict {
    :accepted(run) => figure_cells(run, declination) + ["accepted", ""]
    :rejected(reason) => match reason {
      :unreadable(problem) => ["", "", "", "", reason.word(), problem.message]
      :reversed(run) | :outlier(run) | :undecided(run) =>
        figure_cells(run, declination) + [reason.word(), ""]
    }
  }

  ["{@line}", @dance] + details
}

pub fn runs_csv(decoded: Decoded, declination: Declination?) -> Text {
  var text = "line,dance,time,{bearing_name(declination)},point,duration,verdict,problem\n"
  for row in run_rows(decoded) { text.add(csv_line(row.cells(declination))) }
  text
}

// What the user says of the place, which gives a dance its bearing, its distance and its goal.
pub data Site { hive: Location, calibration: Calibration?, declination: Declination? }

// A row of csv, or a feature of geojson. The one with no name is for the runs that have no dance.
data DanceRow {
  name: Text? = none,
  start: Moment? = none,
  course: Course? = none,
  duration: F64? = none,
  distance: Distance? = none,
  goal: Goal? = none,
  lines: List<Int> = [],
  rejected: List<Rejection>,
  notes: List<Text> = [],
}

fn dance_row(dance: Dance, take rejected: List<Rejection>, site: Site) -> DanceRow {
  claim result.start == dance.start
  claim identical(result.distance, dance.distance(site.calibration))

  // A dance has a goal exactly when it has a bearing, and a distance that rounds to 100 km or less.
  claim (result.goal is not none)
    == (dance.accepted.size >= 3
      and result.distance?.meters() is some(meters)
      and meters < 100_000.5)

  // The bearing allows for the declination, and the goal comes from that same bearing.
  claim identical(result.course, dance.course(site.declination))
  claim if result.course is some(course) and result.distance is some(length) {
    result.goal == goal.find(site.hive, course.bearing, site.declination, length)
  }

  course = dance.course(site.declination)
  distance = dance.distance(site.calibration)
  DanceRow {
    name: dance.name,
    start: dance.start,
    course,
    duration: dance.mean_duration(),
    distance,
    goal: match (course, distance) {
      (some(Course { bearing, .. }), some(length)) =>
        goal.find(site.hive, bearing, site.declination, length)
      else => none
    },
    lines: dance.accepted.map(run => run.line),
    rejected,
    notes: notes.about(dance, site.calibration),
  }
}

// A declination changes nothing in a dance's row but the bearing and the goal's position.
pub proof fn declination_only_turns(dance: Dance, rejected: List<Rejection>, site: Site) {
  claim if dance_row(dance, rejected, Site { ..site, declination: none }) returns plain {
    if dance_row(dance, rejected, site) returns magnetic {
      identical(magnetic, DanceRow { ..plain, course: magnetic.course, goal: magnetic.goal })
        and identical(magnetic.course?.spread, plain.course?.spread)
        and (magnetic.goal is none) == (plain.goal is none)
    }
  }
}

fn dance_rows(decoded: Decoded, site: Site) -> List<DanceRow> {
  // Each dance has a row, in the table's order, with its own accepted and rejected runs.
  claim result.size >= decoded.dances.size and every i in 0..decoded.dances.size {
    result[i].name == decoded.dances[i].name
      and result[i].lines == decoded.dances[i].accepted.map(run => run.line)
      and identical(
        result[i].rejected,
        decoded.rejected.filter(run => run.dance == decoded.dances[i].name),
      )
  }

  // There's one more row just if some runs have no name, and it lists those.
  spec nameless = decoded.rejected.filter(run => run.dance == "")
  claim result.size == decoded.dances.size + if nameless.is_empty() { 0 } else { 1 }
  claim every row in result[decoded.dances.size..] {
    row.name is none and row.lines.is_empty() and identical(row.rejected, nameless)
  }

  by_dance = decoded.rejected.group_by(run => run.dance)
  var rows = decoded.dances.map(dance => dance_row(dance, by_dance.get(dance.name) else [], site))
  if by_dance.get("") is some(rejected) { rows.push(DanceRow { rejected }) }
  rows
}

type Column =
  | dance
  | start
  | bearing
  | point
  | spread
  | duration
  | distance
  | rough
  | latitude
  | longitude
  | runs
  | lines
  | rejected
  | notes

fn Column.title(self, declination: Declination?) -> Str {
  if self == :bearing { bearing_name(declination) } else { @name }
}

type Value =
  | text(Text)
  | literal(Text)  // A number, true or false.
  | numbers(List<Int>)
  | words(List<Text>)
  | sentences(List<Text>)

// Returns none for what's missing.
fn DanceRow.value(self, column: Column) -> Value? {
  // A distance from outside the calibration is marked, and no other is.
  claim if column == :rough {
    (result is some(:literal("true"))) == (@distance is some(:extrapolated(_)))
  }

  match column {
    :dance => :text(try @name)
    :start => :text(time_text(try @start))
    :bearing => :literal("{try @course?.bearing}")
    :point => :text(compass.nearest_point(try @course?.bearing).label)
    :spread => :literal((try @course).spread.to_fixed(0))
    :duration => :literal((try @duration).to_fixed(2))
    :distance => :literal((try @distance?.meters()).to_fixed(0))
    :rough => match try @distance {
      :calibrated(_) => :literal("false")
      :extrapolated(_) => :literal("true")
      :unknown => none
    }
    :latitude => :literal("{try @goal?.latitude}")
    :longitude => :literal("{try @goal?.longitude}")
    :runs => :literal("{@lines.size}")
    :lines => :numbers(@lines)
    :rejected => :words(@rejected.map(run => "{run.line}:{run.reason.word()}"))
    :notes => :sentences(@notes)
  }
}

fn csv_text(value: Value?) -> Text {
  present = value else return ""
  match present {
    :text(text) | :literal(text) => text
    :numbers(numbers) => numbers.map(number => "{number}").join(" ")
    :words(words) => words.join(" ")
    :sentences(sentences) => sentences.join("; ")
  }
}

pub fn dances_csv(decoded: Decoded, site: Site) -> Text {
  var text = csv_line(Column.all.map(column => "{column.title(site.declination)}"))
  for row in dance_rows(decoded, site) {
    text.add(csv_line(Column.all.map(column => csv_text(row.value(column)))))
  }

  text
}

fn json_text(value: Value?) -> Text {
  present = value else return "null"
  match present {
    :text(text) => json.quote(text)
    :literal(text) => text
    :numbers(numbers) => json.encode(numbers)
    :words(texts) | :sentences(texts) => json.encode(texts)
  }
}

fn geometry(place: Goal?) -> Text {
  point = place else return "null"
  json.object()
    .text("type", "Point")
    .raw("coordinates", "[{point.longitude},{point.latitude}]")
    .finish()
}

fn DanceRow.feature(self, declination: Declination?) -> Text {
  var properties = json.object()
  for column in Column.all {
    if column is :latitude | :longitude { continue }
    properties = properties.raw(column.title(declination), json_text(@value(column)))
  }

  json.object()
    .text("type", "Feature")
    .raw("geometry", geometry(@goal))
    .object("properties", properties)
    .finish()
}

pub fn geojson(decoded: Decoded, site: Site) -> Text {
  var text = `{"type":"FeatureCollection","features":[`
  for index, row in dance_rows(decoded, site) {
    text.add(if index == 0 { "\n" } else { ",\n" })
    text.add(row.feature(site.declination))
  }

  text + "\n]\}\n"
}
