// Decides which of a dance's runs agree with each other, and averages them. Its sums are exact,
// because a plain sum's rounding depends on the order of the runs.
import math
import vectors { vec2 }
import extra/space
import ./compass { Direction }

// How far a run may be from the dance's heading, or from its opposite, in degrees.
const tolerance = 45.0

// Anything smaller is rounding error, which mustn't decide a run's fate.
const negligible = 1e-9

// How a run lies against the way that its dance is heading.
pub type Fit = agrees | reversed | outlier

fn degrees_between(a: Direction, b: Direction) -> F64 {
  space.signed_angle_between(a, b).abs().to_degrees()
}

pub fn fit(direction: Direction, heading: Direction) -> Fit {
  // The limits are written out, so that a slip in the constants can't change these too.
  spec degrees = degrees_between(heading, direction)
  claim if degrees <= 45.0 { result == :agrees }
  claim if degrees >= 135.0 { result == :reversed }
  claim if result == :agrees { degrees < 45.000001 }
  claim if result == :reversed { degrees > 134.999999 }

  apart = degrees_between(heading, direction)
  if apart <= tolerance + negligible { return :agrees }
  if 180.0 - apart <= tolerance + negligible { return :reversed }
  :outlier
}

// Returns the circular mean, or none if there are no directions or they cancel out.
pub fn mean(directions: [Direction]) -> Direction? {
  total = vec2(
    math.exact_sum(directions.map(direction => direction.x)),
    math.exact_sum(directions.map(direction => direction.y)),
  )

  if total.length() <= negligible * F64(directions.size) { return none }
  total.normalize()
}

// Returns one end of the line that the directions lie along. Doubling each angle makes opposite
// directions the same, so return runs help to find the line, where they'd cancel a plain mean.
fn axis(directions: [Direction]) -> Direction? {
  doubled = try mean(directions.map(direction => direction.rotate(direction)))
  space.direction(space.angle_of(doubled) / 2.0)
}

// Returns the mean of the directions that agree with a heading.
fn center_of(directions: [Direction], heading: Direction) -> Direction? {
  mean(directions.filter(direction => fit(direction, heading) == :agrees))
}

// Returns the directions that are less than 90° from one end of the line.
fn half_toward(directions: [Direction], end: Direction) -> List<Direction> {
  directions.filter(direction => direction.dot(end) > negligible)
}

// Moves an end of the line to the center of the runs that agree with it, until it stays there.
// Return runs and outliers pull the line aside, and this takes their pull away.
fn settle(directions: [Direction], end: Direction) -> Direction? {
  claim if result is some(heading) { center_of(directions, heading) == heading }

  // A wide dance's line leans toward the side with more runs, and can be too far from the others.
  start = try mean(half_toward(directions, end))

  // Each move fits the runs better, so only rounding could lead back to an earlier heading.
  var heading = start, tried = List<Direction>()
  while not tried.has(heading) {
    center = try center_of(directions, heading)
    if center == heading { return heading }
    tried.push(heading)
    heading = center
  }

  none
}

fn count_fitting(directions: [Direction], heading: Direction, wanted: Fit) -> Int {
  directions.count(direction => fit(direction, heading) == wanted)
}

// Where runs are spread all around, both ends of the line can settle on one heading.
fn has_most_support(directions: [Direction], end: Direction?, other_end: Direction?) -> Bool {
  claim result == wins(directions, end, other_end)

  heading = end else return false
  agreeing = count_fitting(directions, heading, :agrees)
  if other_end is some(rival) and rival != heading {
    if count_fitting(directions, rival, :agrees) >= agreeing { return false }
  }

  agreeing > count_fitting(directions, heading, :reversed)
    and agreeing > count_fitting(directions, heading, :outlier)
}

spec fn support(directions: [Direction], heading: Direction) -> Int {
  directions.count(direction => fit(direction, heading) == :agrees)
}

spec fn leads(directions: [Direction], heading: Direction) -> Bool {
  agreeing = support(directions, heading)
  agreeing > directions.count(direction => fit(direction, heading) == :reversed)
    and agreeing > directions.count(direction => fit(direction, heading) == :outlier)
}

spec fn wins(directions: [Direction], end: Direction?, other_end: Direction?) -> Bool {
  end is some(heading)
    and leads(directions, heading)
    and (if other_end is some(rival) {
      rival == heading or support(directions, heading) > support(directions, rival)
    })
}

// Settles both ends of the dance's line, and returns the one that more runs agree with. It's none
// in a tie, or if those runs wouldn't outnumber the reversed ones, and also the outliers, as the
// choice would be a guess.
pub fn find_heading(directions: [Direction]) -> Direction? {
  claim if result is some(heading) {
    leads(directions, heading) and center_of(directions, heading) == heading
  }

  // It gives up only if there's no line, or if neither of its ends wins.
  claim if result is none and axis(directions) is some(end) {
    not wins(directions, settle(directions, end), settle(directions, end.scale(-1.0)))
      and not wins(directions, settle(directions, end.scale(-1.0)), settle(directions, end))
  }

  line = try axis(directions)
  end = settle(directions, line)
  other_end = settle(directions, line.scale(-1.0))
  if has_most_support(directions, end, other_end) { return end }
  if has_most_support(directions, other_end, end) { other_end } else { none }
}

// Returns the root mean square of the directions' angles from `center`, in degrees.
pub fn spread(directions: [Direction], center: Direction) -> F64 {
  require not directions.is_empty()

  squares = directions.map(direction => degrees_between(center, direction).powi(2))
  (math.exact_sum(squares) / F64(directions.size)).sqrt()
}
