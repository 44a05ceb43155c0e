// Says which of a dance's figures are missing, or shouldn't be trusted. The table and the exports
// show the same notes.
import ./calibration { Calibration }
import ./dances { Dance }

const sun_was_down = "the sun was down: check the times' offsets and the hive's location"
const sun_was_overhead = "the sun was nearly overhead, so its azimuth is unreliable"
const rough_distance = "rough distance: the duration is outside the calibration"
const no_distance = "no distance: the duration is too far outside the calibration"
const narrow_lead = "narrow lead: the opposite direction has only one run fewer"
const long_pause = "long pause: these runs may be from more than one dance"

fn uneven_durations(line: Int) -> Text {
  "uneven durations: line {line} is over three times the median"
}

// Returns the notes in the order that they're shown.
pub fn about(dance: Dance, calibration: Calibration?) -> List<Text> {
  // A dance is said to be outside the calibration exactly when it is.
  claim result.has(rough_distance) == (dance.distance(calibration) is some(:extrapolated(_)))
  claim result.has(no_distance) == (dance.distance(calibration) is some(:unknown))

  // One accepted run beyond either limit is enough for a note, and nothing else gives one.
  claim result.has(sun_was_down) == dance.accepted.any(run => run.sun.elevation < -0.833)
  claim result.has(sun_was_overhead) == dance.accepted.any(run => run.sun.elevation > 85.0)

  claim result.has(narrow_lead)
    == (dance.accepted.size >= 3 and dance.accepted.size - dance.reversed_runs == 1)
  claim result.has(long_pause) == dance.has_long_pause
  claim match dance.overlong_line() {
    some(line) => result.last() == uneven_durations(line)
    none => not result.any(note => note.starts_with("uneven"))
  }

  var found = List<Text>()
  if not dance.has_bearing() {
    found.push("no bearing: fewer than {dances.min_runs_for_bearing} runs were accepted")
  } else if not dance.has_majority() {
    found.push("weak bearing: half or more of the runs disagree with it")
  }

  if dance.accepted.any(run => run.sun.has_set()) { found.push(sun_was_down) }
  if dance.accepted.any(run => run.sun.is_nearly_overhead()) { found.push(sun_was_overhead) }

  match dance.distance(calibration) {
    some(:extrapolated(_)) => found.push(rough_distance)
    some(:unknown) => found.push(no_distance)
    some(:calibrated(_)) | none => {}
  }

  if dance.has_narrow_lead() { found.push(narrow_lead) }
  if dance.has_long_pause { found.push(long_pause) }
  if dance.overlong_line() is some(line) { found.push(uneven_durations(line)) }
  found
}
