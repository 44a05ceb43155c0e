// Lays out the decoded dances as text. All of it goes through `format_table`, which keeps a dance's
// name from breaking a row or controlling the terminal.
import unicode
import ./calibration { Calibration, Distance }
import ./compass { Bearing, Declination }
import ./dances { Dance, Decoded, Reason, Rejection, RunFigures }
import ./notes

const blank = "-"
const magnetic_notice = "Bearings are from magnetic north.\n"

fn bearing_text(bearing: Bearing) -> Text { "{bearing}° {compass.nearest_point(bearing).label}" }

fn run_bearing(run: RunFigures, declination: Declination?) -> Text {
  bearing_text(compass.bearing_of(run.direction, declination))
}

fn reason_text(reason: Reason, declination: Declination?) -> Text {
  word = reason.word()
  match reason {
    :unreadable(problem) => "{word}: {problem.message}"
    :reversed(run) => "{word}: points {run_bearing(run, declination)}, opposite to its dance"
    :outlier(run) => "{word}: points {run_bearing(run, declination)}, off its dance's line"
    :undecided(run) => "{word}: points {run_bearing(run, declination)}, and no direction leads"
  }
}

fn or_blank(text: Str) -> Text {
  if text.is_empty() { blank } else { text }
}

fn distance_text(distance: Distance) -> Text {
  match distance {
    :calibrated(meters) => "{meters.to_fixed(0)} m"
    :extrapolated(meters) => "~{meters.to_fixed(0)} m"
    :unknown => blank
  }
}

fn dance_row(dance: Dance, calibration: Calibration?, declination: Declination?) -> List<Text> {
  // A distance from outside the calibration is marked in the dance's row.
  claim if dance.distance(calibration) is some(:extrapolated(_)) { result[4].starts_with("~") }

  // Its bearing allows for the declination.
  claim if dance.course(declination) is some(found) { result[1] == bearing_text(found.bearing) }

  course = dance.course(declination)
  [
    dance.name,
    course.map(found => bearing_text(found.bearing)) else blank,
    course.map(found => "{found.spread.to_fixed(0)}°") else blank,
    dance.mean_duration().map(seconds => "{seconds.to_fixed(2)} s") else blank,
    dance.distance(calibration).map(distance_text) else blank,
    "{dance.accepted.size}",
    or_blank(dance.accepted.map(run => "{run.line}").join(" ")),
  ]
}

fn note_rows(dance: Dance, calibration: Calibration?) -> List<List<Text>> {
  notes.about(dance, calibration).map(note => [dance.name, note])
}

fn rejection_row(rejection: Rejection, declination: Declination?) -> List<Text> {
  ["{rejection.line}", or_blank(rejection.dance), reason_text(rejection.reason, declination)]
}

// A section with no rows is left out.
fn section(
  title: Str,
  take header: List<Text>,
  alignments: [unicode.Align],
  take rows: List<List<Text>>,
) -> Text {
  if rows.is_empty() { return "" }
  rows.insert(0, header)
  "{title}\n{unicode.format_table(rows, alignments)}\n"
}

fn summary(decoded: Decoded) -> Text {
  accepted = decoded.dances.sum(dance => dance.accepted.size)
  rejected = decoded.rejected.size
  runs = (accepted + rejected).with_noun("run", "runs")
  groups = decoded.dances.size.with_noun("dance", "dances")
  "{runs} in {groups}: {accepted.with_commas()} accepted, {rejected.with_commas()} rejected\n"
}

pub fn render(decoded: Decoded, calibration: Calibration?, declination: Declination?) -> Text {
  // With any declination, even 0, the last line says that the bearings are magnetic.
  claim if declination is not none { result.ends_with("Bearings are from magnetic north.\n") }

  dance_section = section(
    "Dances",
    ["dance", "bearing", "spread", "duration", "distance", "runs", "lines"],
    [:left, :left, :right, :right, :right, :right],
    decoded.dances.map(dance => dance_row(dance, calibration, declination)),
  )

  note_section = section(
    "Notes",
    ["dance", "note"],
    [],
    decoded.dances.flat_map(dance => note_rows(dance, calibration)),
  )

  rejected_section = section(
    "Rejected runs",
    ["line", "dance", "reason"],
    [:right],
    decoded.rejected.map(rejection => rejection_row(rejection, declination)),
  )

  notice = if declination is none { "" } else { magnetic_notice }
  dance_section + note_section + rejected_section + summary(decoded) + notice
}
