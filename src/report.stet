// Lays out the decoded dances as text. All of it goes through `format_table`, which keeps a dance's
// name from breaking a row or controlling the terminal.
import unicode
import ./calibration { Calibration, Distance }
import ./compass { Bearing, Declination }
import ./dances { Dance, Decoded, Reason, Rejection, RunFigures }

const blank = "-"
const sun_was_down = "the sun was down: check the times' offsets and the hive's location"
const sun_was_overhead = "the sun was nearly overhead, so its azimuth is unreliable"
const rough_distance = "rough distance: the duration is outside the calibration"
const no_distance = "no distance: the duration is too far outside the calibration"
const narrow_lead = "narrow lead: the opposite direction has only one run fewer"
const long_pause = "long pause: these runs may be from more than one dance"
const magnetic_notice = "Bearings are from magnetic north.\n"

fn bearing_text(bearing: Bearing) -> Text { "{bearing}° {compass.nearest_point(bearing).label}" }

fn run_bearing(run: RunFigures, declination: Declination?) -> Text {
  bearing_text(compass.bearing_of(run.direction, declination))
}

fn reason_text(reason: Reason, declination: Declination?) -> Text {
  match reason {
    :unreadable(problem) => "unreadable: {problem.message}"
    :reversed(run) => "reversed: points {run_bearing(run, declination)}, opposite to its dance"
    :outlier(run) => "outlier: points {run_bearing(run, declination)}, off its dance's line"
    :undecided(run) => "undecided: points {run_bearing(run, declination)}, and no direction leads"
  }
}

fn or_blank(text: Str) -> Text {
  if text.is_empty() { blank } else { text }
}

fn distance_text(distance: Distance) -> Text {
  match distance {
    :calibrated(meters) => "{meters.to_fixed(0)} m"
    :extrapolated(meters) => "~{meters.to_fixed(0)} m"
    :unknown => blank
  }
}

pub fn distance_of(dance: Dance, calibration: Calibration?) -> Distance? {
  claim match (calibration, dance.mean_duration()) {
    (some(points), some(seconds)) => result is some(found) and found == points.distance(seconds)
    else => result is none
  }

  (try calibration).distance(try dance.mean_duration())
}

fn dance_row(dance: Dance, calibration: Calibration?, declination: Declination?) -> List<Text> {
  // A distance from outside the calibration is marked in the dance's row.
  claim if distance_of(dance, calibration) is some(:extrapolated(_)) { result[4].starts_with("~") }

  // Its bearing allows for the declination.
  claim if dance.course(declination) is some(found) { result[1] == bearing_text(found.bearing) }

  course = dance.course(declination)
  [
    dance.name,
    course.map(found => bearing_text(found.bearing)) else blank,
    course.map(found => "{found.spread.to_fixed(0)}°") else blank,
    dance.mean_duration().map(seconds => "{seconds.to_fixed(2)} s") else blank,
    distance_of(dance, calibration).map(distance_text) else blank,
    "{dance.accepted.size}",
    or_blank(dance.accepted.map(run => "{run.line}").join(" ")),
  ]
}

fn uneven_durations(line: Int) -> Text {
  "uneven durations: line {line} is over three times the median"
}

// Explains what's missing from a dance's row, or shouldn't be trusted.
pub fn notes(dance: Dance, calibration: Calibration?) -> List<Text> {
  // A dance is said to be outside the calibration exactly when it is.
  claim result.has(rough_distance) == (distance_of(dance, calibration) is some(:extrapolated(_)))
  claim result.has(no_distance) == (distance_of(dance, calibration) is some(:unknown))

  // One accepted run beyond either limit is enough for a note, and nothing else gives one.
  claim result.has(sun_was_down) == dance.accepted.any(run => run.sun.elevation < -0.833)
  claim result.has(sun_was_overhead) == dance.accepted.any(run => run.sun.elevation > 85.0)

  claim result.has(narrow_lead)
    == (dance.accepted.size >= 3 and dance.accepted.size - dance.reversed_runs == 1)
  claim result.has(long_pause) == dance.has_long_pause
  claim match dance.overlong_line() {
    some(line) => result.last() == uneven_durations(line)
    none => not result.any(note => note.starts_with("uneven"))
  }

  var found = List<Text>()
  if not dance.has_bearing() {
    found.push("no bearing: fewer than {dances.min_runs_for_bearing} runs were accepted")
  } else if not dance.has_majority() {
    found.push("weak bearing: half or more of the runs disagree with it")
  }

  if dance.accepted.any(run => run.sun.has_set()) { found.push(sun_was_down) }
  if dance.accepted.any(run => run.sun.is_nearly_overhead()) { found.push(sun_was_overhead) }

  match distance_of(dance, calibration) {
    some(:extrapolated(_)) => found.push(rough_distance)
    some(:unknown) => found.push(no_distance)
    some(:calibrated(_)) | none => {}
  }

  if dance.has_narrow_lead() { found.push(narrow_lead) }
  if dance.has_long_pause { found.push(long_pause) }
  if dance.overlong_line() is some(line) { found.push(uneven_durations(line)) }
  found
}

fn note_rows(dance: Dance, calibration: Calibration?) -> List<List<Text>> {
  notes(dance, calibration).map(note => [dance.name, note])
}

fn rejection_row(rejection: Rejection, declination: Declination?) -> List<Text> {
  ["{rejection.line}", or_blank(rejection.dance), reason_text(rejection.reason, declination)]
}

// A section with no rows is left out.
fn section(
  title: Str,
  take header: List<Text>,
  alignments: [unicode.Align],
  take rows: List<List<Text>>,
) -> Text {
  if rows.is_empty() { return "" }
  rows.insert(0, header)
  "{title}\n{unicode.format_table(rows, alignments)}\n"
}

fn summary(decoded: Decoded) -> Text {
  accepted = decoded.dances.sum(dance => dance.accepted.size)
  rejected = decoded.rejected.size
  runs = (accepted + rejected).with_noun("run", "runs")
  groups = decoded.dances.size.with_noun("dance", "dances")
  "{runs} in {groups}: {accepted.with_commas()} accepted, {rejected.with_commas()} rejected\n"
}

pub fn render(decoded: Decoded, calibration: Calibration?, declination: Declination?) -> Text {
  // With any declination, even 0, the last line says that the bearings are magnetic.
  claim if declination is not none { result.ends_with("Bearings are from magnetic north.\n") }

  dance_section = section(
    "Dances",
    ["dance", "bearing", "spread", "duration", "distance", "runs", "lines"],
    [:left, :left, :right, :right, :right, :right],
    decoded.dances.map(dance => dance_row(dance, calibration, declination)),
  )

  note_section = section(
    "Notes",
    ["dance", "note"],
    [],
    decoded.dances.flat_map(dance => note_rows(dance, calibration)),
  )

  rejected_section = section(
    "Rejected runs",
    ["line", "dance", "reason"],
    [:right],
    decoded.rejected.map(rejection => rejection_row(rejection, declination)),
  )

  notice = if declination is none { "" } else { magnetic_notice }
  dance_section + note_section + rejected_section + summary(decoded) + notice
}
