// Turns runs on the comb into directions on the ground, and sorts them into dances and rejections.
part claim_terms

import math
import extra/space
import ./calibration { Calibration, Distance }
import ./compass { Bearing, Declination, Direction }
import ./consensus
import ./runs { Angle, Measurement, Problem, Run, Seconds }
import ./sun

pub const min_runs_for_bearing = 3
const longest_usual_pause = 120s

// `tilt` is the angle that the tracker gives to a run straight up the comb.
pub data Setup { hive: sun.Location, tilt: Angle }

// A run, with the direction on the ground that it points in.
pub data AimedRun {
  line: Int,
  filmed: Moment,
  direction: Direction,
  duration: Seconds,
  sun: sun.Position,
}

pub type Dance {
  pub readonly name: Text,
  pub readonly start: Moment?,  // Of its earliest readable run, whether accepted or not.
  pub readonly accepted: List<AimedRun>,
  pub readonly reversed_runs: Size,
  pub readonly has_long_pause: Bool,
  readable_runs: Size,  // Whether accepted or not.
  heading: Direction?,  // What its runs were judged against, or none if it's undecided.
}
  // All of a dance's figures come from these runs, so no return run or outlier is averaged in.
  claim every run in @accepted { agrees(run, @heading) }

  // Runs are judged against the mean of the accepted ones, which is the bearing that the user sees.
  claim if @heading is some(heading) {
    consensus.mean(@accepted.map(run => run.direction)) == heading
  }

// `spread` is in degrees.
pub data Course { bearing: Bearing, spread: F64 }

// What the user is told of a run that could be read. The direction is the run's own.
pub data RunFigures { filmed: Moment, direction: Direction, duration: Seconds }

pub type Reason =
  | unreadable(Problem)
  | reversed(RunFigures)
  | outlier(RunFigures)
  | undecided(RunFigures)

// The verdict as every format spells it.
pub fn Reason.word(self) -> Str {
  match self {
    :unreadable(_) => "unreadable"
    :reversed(_) => "reversed"
    :outlier(_) => "outlier"
    :undecided(_) => "undecided"
  }
}

pub data Rejection { line: Int, dance: Text, reason: Reason }

// The dances are in the order that they first appear, and the rejections are in order of line.
pub data Decoded { dances: List<Dance>, rejected: List<Rejection> }

// A dance's name, and its readable runs.
type Group = MapEntry<Text, List<AimedRun>>

// Up on the comb stands for the sun, and clockwise from up is clockwise from the sun.
fn aim(line: Int, measurement: Measurement, setup: Setup) -> AimedRun {
  claim result.line == line and result.duration == measurement.duration
  claim result.filmed == measurement.filmed
  claim identical(result.sun, sun.position(setup.hive, measurement.filmed))

  position = sun.position(setup.hive, measurement.filmed)
  from_vertical = space.direction_from_degrees(measurement.angle - setup.tilt)
  AimedRun {
    line,
    filmed: measurement.filmed,
    direction: position.azimuth.rotate(from_vertical),
    duration: measurement.duration,
    sun: position,
  }
}

pub fn AimedRun.figures(self) -> RunFigures {
  RunFigures { filmed: @filmed, direction: @direction, duration: @duration }
}

fn reason_to_reject(run: AimedRun, heading: Direction?) -> Reason? {
  figures = run.figures()
  agreed = heading else return :undecided(figures)
  match consensus.fit(run.direction, agreed) {
    :agrees => none
    :reversed => :reversed(figures)
    :outlier => :outlier(figures)
  }
}

fn has_long_pause(candidates: [AimedRun]) -> Bool {
  claim result == pauses(candidates)

  var times = candidates.map(run => run.filmed)
  times.sort()
  proof pause_is_between_neighbors(times)
  any i in 1..times.size { times[i] - times[i - 1] > longest_usual_pause }
}

// Returns a dance of the runs that agree, and the rejections of the others.
fn sift(name: Str, candidates: [AimedRun]) -> (Dance, List<Rejection>) {
  claim result.0.name == name
    and is_sifted_from(candidates, result.0)
    and outnumbers_its_rejections(result.0, result.1)
  claim result.0.reversed_runs == count_reversed(result.1, name)
  claim result.0.has_long_pause == pauses(candidates)
  claim is_earliest(result.0.start, candidates)
  claim every rejection in result.1 {
    rejection.dance == name and is_misfit_in(candidates, result.0.heading, rejection)
  }

  claim every line: Int {
    times_aimed(result.0.accepted, line) + times_rejected(result.1, name, line)
      == times_aimed(candidates, line)
  }

  directions = candidates.map(run => run.direction)
  heading = consensus.find_heading(directions)
  var accepted = List<AimedRun>(), rejected = List<Rejection>()
  for at, run in candidates {
    invariant identical(accepted, candidates[..at].filter(other => agrees(other, heading)))
    invariant identical(accepted.map(other => other.direction), agreeing(directions[..at], heading))
    invariant accepted.size == count_with_verdict(directions[..at], heading, :agrees)
    invariant count_reversed(rejected, name)
      == count_with_verdict(directions[..at], heading, :reversed)
    invariant count_outliers(rejected, name)
      == count_with_verdict(directions[..at], heading, :outlier)
    invariant every rejection in rejected {
      rejection.dance == name and is_misfit_in(candidates, heading, rejection)
    }

    invariant every line: Int {
      times_aimed(accepted, line) + times_rejected(rejected, name, line)
        == times_aimed(candidates[..at], line)
    }

    match reason_to_reject(run, heading) {
      some(reason) => rejected.push(Rejection { line: run.line, dance: name, reason })
      none => accepted.push(run)
    }
  }

  dance = Dance {
    name,
    start: candidates.map(run => run.filmed).min(),
    accepted,
    reversed_runs: rejected.count(rejection => rejection.reason is :reversed(_)),
    has_long_pause: has_long_pause(candidates),
    readable_runs: candidates.size,
    heading,
  }

  (dance, rejected)
}

// Returns each dance's readable runs, and the rejections of those that couldn't be read.
fn group_by_dance(input: [Run], setup: Setup) -> (List<Group>, List<Rejection>) {
  claim result.0.all_distinct(group => group.key)
  claim every group in result.0 {
    identical(group.value, readable_runs_of(input, group.key, setup))
  }

  claim every rejection in result.1 { is_unreadable_in(input, rejection) }
  claim every rejection in result.1 {
    rejection.dance.is_empty() or result.0.any(group => group.key == rejection.dance)
  }

  claim every name: Text {
    every line: Int {
      times_grouped(result.0, name, line) + times_rejected(result.1, name, line)
        == times_read(input, name, line)
    }
  }

  var by_dance = Map<Text, List<AimedRun>>(), rejected = List<Rejection>()
  for at, run in input {
    invariant every name: Text {
      identical(by_dance.get(name) else [], readable_runs_of(input[..at], name, setup))
    }

    invariant every name: Text {
      every line: Int {
        times_grouped(by_dance.entry_list(), name, line) + times_rejected(rejected, name, line)
          == times_read(input[..at], name, line)
      }
    }

    match run.reading {
      :measured(measurement) => {
        by_dance.get_or_insert(run.dance, []).push(aim(run.line, measurement, setup))
      }
      :unreadable(problem) => {
        rejected.push(Rejection { line: run.line, dance: run.dance, reason: :unreadable(problem) })

        // A dance is reported even if none of its runs can be read.
        if not run.dance.is_empty() { _ = by_dance.get_or_insert(run.dance, []) }
      }
    }
  }

  (by_dance.entry_list(), rejected)
}

pub fn decode(input: [Run], setup: Setup) -> Decoded {
  // No run is lost, repeated, made up or moved to another dance.
  claim every name: Text {
    every line: Int {
      times_accepted(result.dances, name, line) + times_rejected(result.rejected, name, line)
        == times_read(input, name, line)
    }
  }

  // A rejected run that has a name belongs to a dance that's reported.
  claim every rejection in result.rejected {
    rejection.dance.is_empty() or result.dances.any(dance => dance.name == rejection.dance)
  }

  // No two dances have one name.
  claim result.dances.all_distinct(dance => dance.name)

  // A dance's heading comes from all of its readable runs, and it accepts just those that agree.
  claim every dance in result.dances {
    is_sifted_from(readable_runs_of(input, dance.name, setup), dance)
  }

  // Each rejection gives the true reason for its run.
  claim every rejection in result.rejected { is_justified(rejection, input, setup, result.dances) }

  // A dance follows more runs than it points away from, and more than it sets aside as outliers.
  claim every dance in result.dances { outnumbers_its_rejections(dance, result.rejected) }

  // A dance's count of reversed runs is the number in the rejected list.
  claim every dance in result.dances {
    dance.reversed_runs == count_reversed(result.rejected, dance.name)
  }

  // A pause is looked for among all of a dance's readable runs, accepted or not.
  claim every dance in result.dances {
    dance.has_long_pause == pauses(readable_runs_of(input, dance.name, setup))
  }

  // So is its start.
  claim every dance in result.dances {
    is_earliest(dance.start, readable_runs_of(input, dance.name, setup))
  }

  (groups, unreadable) = group_by_dance(input, setup)
  var dances = List<Dance>(), rejected = unreadable
  for at, group in groups {
    invariant every dance in dances {
      is_sifted_from(readable_runs_of(input, dance.name, setup), dance)
    }

    invariant every dance in dances {
      dance.has_long_pause == pauses(readable_runs_of(input, dance.name, setup))
    }

    invariant every dance in dances {
      is_earliest(dance.start, readable_runs_of(input, dance.name, setup))
    }

    invariant every rejection in rejected { is_justified(rejection, input, setup, dances) }
    invariant every dance in dances { outnumbers_its_rejections(dance, rejected) }
    invariant every dance in dances { dance.reversed_runs == count_reversed(rejected, dance.name) }
    invariant every i in at..groups.size {
      count_reversed(rejected, groups[i].key) == 0 and count_outliers(rejected, groups[i].key) == 0
    }

    invariant dances.size == at and every i in 0..at { dances[i].name == groups[i].key }
    invariant every name: Text {
      every line: Int {
        times_accepted(dances, name, line)
            + times_rejected(rejected, name, line)
            + times_grouped(groups[at..], name, line)
          == times_read(input, name, line)
      }
    }

    (dance, misfits) = sift(group.key, group.value)

    // These rejections count toward no other dance. Saying so keeps the proof quick.
    prove every name: Text {
      every line: Int {
        name == group.key or times_rejected(misfits, name, line) == 0
      }
    }

    prove every name: Text {
      name == group.key
        or (count_reversed(misfits, name) == 0 and count_outliers(misfits, name) == 0)
    }

    dances.push(dance)
    rejected.append(misfits)
  }

  rejected.sort_by(rejection => rejection.line)
  Decoded { dances, rejected }
}

pub fn Dance.has_bearing(self) -> Bool { @accepted.size >= min_runs_for_bearing }

pub fn Dance.course(self, declination: Declination?) -> Course? {
  claim (result is none) == (@accepted.size < 3)
  claim if result is some(course) {
    @heading is some(heading) and course.bearing == compass.bearing_of(heading, declination)
  }

  if not @has_bearing() { return none }
  heading = @heading else panic("accepted runs agree with a heading")
  directions = @accepted.map(run => run.direction)
  Course {
    bearing: compass.bearing_of(heading, declination),
    spread: consensus.spread(directions, heading),
  }
}

// Among scattered runs, a few can agree by chance.
pub fn Dance.has_majority(self) -> Bool { 2 * @accepted.size > @readable_runs }

// One missed waggle run would have made it a toss-up, and two would have turned it around.
pub fn Dance.has_narrow_lead(self) -> Bool {
  @has_bearing() and @accepted.size == @reversed_runs + 1
}

// A mean of decimals can be a few bits from the true one, as 0.39999999999999997 is for 0.1, 0.4
// and 0.7, which would put it outside a calibration that starts at 0.4. Rounding it to 15
// significant digits takes that error away.
fn without_binary_error(number: F64) -> F64 {
  (digits, exponent) = number.decimal_digits() else return number
  var unit = 1
  while digits / unit >= 1_000_000_000_000_000 { unit *= 10 }
  F64.from_decimal((digits + unit / 2) / unit * unit, exponent)
}

// Returns none if no run was accepted.
pub fn Dance.mean_duration(self) -> F64? {
  claim (result is none) == @accepted.is_empty()
  claim if result is some(mean) {
    @accepted.any(run => run.duration <= mean) and @accepted.any(run => run.duration >= mean)
  }

  durations = @accepted.map(run => F64(run.duration))
  shortest = try durations.min()
  longest = try durations.max()

  // Dividing first keeps the sum from overflowing, and an exact sum is the same in any order.
  shares = durations.map(duration => duration / F64(durations.size))
  without_binary_error(math.exact_sum(shares)).max_ignoring_nan(shortest).min_ignoring_nan(longest)
}

// Returns none without a calibration, or if no run was accepted.
pub fn Dance.distance(self, calibration: Calibration?) -> Distance? {
  claim match (calibration, @mean_duration()) {
    (some(points), some(seconds)) => result is some(found) and found == points.distance(seconds)
    else => result is none
  }

  (try calibration).distance(try @mean_duration())
}

// For an even count, this is the lower of the middle two.
fn median_duration(aimed: [AimedRun]) -> Seconds {
  require not aimed.is_empty()
  claim 2 * aimed.count(run => run.duration < result) < aimed.size
  claim 2 * aimed.count(run => run.duration <= result) >= aimed.size

  var durations = aimed.map(run => run.duration)
  durations.sort()
  middle = (durations.size - 1) / 2
  proof position_is_rank(durations, middle)
  durations[middle]
}

// This works on the digits as they were written, since in binary 3 × 0.7 is less than 2.1.
fn tripled(seconds: Seconds) -> F64 {
  (digits, exponent) = seconds.decimal_digits() else panic("a duration is finite")
  F64.from_decimal(3 * digits, exponent)
}

// Returns the line of the longest accepted run, if it lasts more than three times their median.
pub fn Dance.overlong_line(self) -> Int? {
  claim (result is not none)
    == @accepted.any(run => run.duration > tripled(median_duration(@accepted)))
  claim if result is some(line) {
    any run in @accepted { run.line == line and is_first_longest(run, @accepted) }
  }

  longest = try @accepted.min_by(run => (-run.duration, run.line))
  if longest.duration > tripled(median_duration(@accepted)) { longest.line } else { none }
}
