// Decides which of a dance's runs agree with each other, and averages them. Its sums are exact,
// because a plain sum's rounding depends on the order of the runs.
import math
import vectors { vec2 }
import extra/space
import ./compass { Direction }

// How far a run may be from the dance's line, in degrees.
const tolerance = 45.0

// Anything smaller is rounding error, which mustn't decide a run's fate.
const negligible = 1e-9

// How a run lies against the way that its dance is heading.
pub type Fit = agrees | reversed | outlier

fn degrees_between(a: Direction, b: Direction) -> F64 {
  space.signed_angle_between(a, b).abs().to_degrees()
}

pub fn fit(direction: Direction, heading: Direction) -> Fit {
  // The limits are written out, so that a slip in the constants can't change these too.
  spec degrees = degrees_between(heading, direction)
  claim if degrees <= 45.0 { result == :agrees }
  claim if degrees >= 135.0 { result == :reversed }
  claim if result == :agrees { degrees < 45.000001 }
  claim if result == :reversed { degrees > 134.999999 }

  apart = degrees_between(heading, direction)
  if apart <= tolerance + negligible { return :agrees }
  if 180.0 - apart <= tolerance + negligible { return :reversed }
  :outlier
}

// Returns the circular mean, or none if there are no directions or they cancel out.
pub fn mean(directions: [Direction]) -> Direction? {
  total = vec2(
    math.exact_sum(directions.map(direction => direction.x)),
    math.exact_sum(directions.map(direction => direction.y)),
  )

  if total.length() <= negligible * F64(directions.size) { return none }
  total.normalize()
}

// Returns one end of the line that the directions lie along. Doubling each angle makes opposite
// directions the same, so return runs help to find the line, where they'd cancel a plain mean.
fn axis(directions: [Direction]) -> Direction? {
  doubled = try mean(directions.map(direction => direction.rotate(direction)))
  space.direction(space.angle_of(doubled) / 2.0)
}

fn count_fitting(directions: [Direction], heading: Direction, wanted: Fit) -> Int {
  directions.count(direction => fit(direction, heading) == wanted)
}

fn has_most_support(directions: [Direction], heading: Direction) -> Bool {
  claim result == leads(directions, heading)

  agreeing = count_fitting(directions, heading, :agrees)
  agreeing > count_fitting(directions, heading, :reversed)
    and agreeing > count_fitting(directions, heading, :outlier)
}

spec fn leads(directions: [Direction], heading: Direction) -> Bool {
  agreeing = directions.count(direction => fit(direction, heading) == :agrees)
  agreeing > directions.count(direction => fit(direction, heading) == :reversed)
    and agreeing > directions.count(direction => fit(direction, heading) == :outlier)
}

// Returns the end of the dance's line that most runs point to. It's none if the runs that agree
// with it wouldn't outnumber the reversed ones, and also the outliers, as the choice would be a
// guess.
pub fn find_heading(directions: [Direction]) -> Direction? {
  claim if result is some(heading) { leads(directions, heading) }

  // It gives up only if there's no line, or if neither of its ends leads.
  claim if result is none and axis(directions) is some(end) {
    not leads(directions, end) and not leads(directions, end.scale(-1.0))
  }

  line = try axis(directions)
  if has_most_support(directions, line) { return line }
  opposite = line.scale(-1.0)
  if has_most_support(directions, opposite) { opposite } else { none }
}

// Returns the root mean square of the directions' angles from `center`, in degrees.
pub fn spread(directions: [Direction], center: Direction) -> F64 {
  require not directions.is_empty()

  squares = directions.map(direction => degrees_between(center, direction).powi(2))
  (math.exact_sum(squares) / F64(directions.size)).sqrt()
}
