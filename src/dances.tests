import random
import ./fixtures { greenwich, noon_moment }

fn run_of(
  line: Int,
  dance: Str,
  angle: Angle,
  duration: Seconds = 1.0,
  filmed: Moment = noon_moment,
) -> Run {
  Run { line, dance, reading: :measured(Measurement { filmed, angle, duration }) }
}

fn one_dance(angles: [Angle], setup: Setup = greenwich) -> Decoded {
  var input = List<Run>()
  for index, angle in angles { input.push(run_of(index + 1, "a", angle)) }
  decode(input, setup)
}

fn Dance.lines(self) -> List<Int> { @accepted.map(run => run.line) }
fn Dance.bearing(self) -> Bearing? { @course(none)?.bearing }

fn RunFigures.shown(self) -> (Moment, Bearing, F64) {
  (@filmed, compass.bearing_of(@direction, none), @duration)
}

test "up is toward the sun, and right is clockwise from it" {
  expect one_dance([0.0, 0.0, 0.0]).dances[0].bearing() == 180
  expect one_dance([80.0, 90.0, 100.0]).dances[0].bearing() == 270
  expect one_dance([-90.0, 270.0, -90.0]).dances[0].bearing() == 90
  expect one_dance([170.0, 180.0, -170.0]).dances[0].bearing() == 0
}

test "a run along the plumb line points to the sun, however the camera is tilted" (tilt: Angle) {
  expect one_dance([tilt, tilt, tilt], Setup { ..greenwich, tilt }).dances[0].bearing() == 180
}

test "each run is turned by the sun at its own time" {
  // Three hours from noon, the sun is 68° from south.
  input = [
    run_of(1, "a", 68.0, filmed: noon_moment - 3h),
    run_of(2, "a", 0.0),
    run_of(3, "a", -68.0, filmed: noon_moment + 3h),
  ]

  course = decode(input, greenwich).dances[0].course(none) else panic("all three are accepted")
  expect course.bearing == 180 and course.spread < 1.0
}

test "rejected runs count toward neither the bearing nor the duration" {
  input = [
    run_of(1, "a", 215.0, 9.0),
    run_of(2, "a", 20.0, 1.0),
    run_of(3, "a", 30.0, 2.0),
    run_of(4, "a", 115.0, 9.0),
    run_of(5, "a", 40.0, 6.0),
  ]

  decoded = decode(input, greenwich)
  expect decoded.dances[0].bearing() == 210 and decoded.dances[0].mean_duration() == 3.0
  expect decoded.rejected.map(run => (run.line, run.dance)) == [(1, "a"), (4, "a")]
  expect decoded.rejected[0].reason is :reversed(run) and run.shown() == (noon_moment, 35, 9.0)
  expect decoded.rejected[1].reason is :outlier(run) and run.shown() == (noon_moment, 295, 9.0)
}

test "return runs that lean to one side don't bring a stray run in" {
  dance = one_dance([-5.0, 0.0, 5.0, 0.0, 60.0, 215.0, 220.0, 210.0]).dances[0]
  expect dance.lines() == [1, 2, 3, 4] and dance.bearing() == 180
}

test "return runs that lean to one side don't push a good run out" {
  dance = one_dance([-5.0, 0.0, 5.0, 0.0, 35.0, 140.0, 145.0, 140.0, 145.0]).dances[0]
  expect dance.lines() == [1, 2, 3, 4, 5] and dance.bearing() == 187
}

test "two strays that line up don't make a third accepted run" {
  expect one_dance([0.0, 0.0, 85.0, 265.0]).dances[0].bearing() is none
}

test "it takes three accepted runs to give a bearing, and not just three runs" {
  dance = one_dance([10.0, 12.0, 190.0]).dances[0]
  expect dance.lines() == [1, 2] and dance.bearing() is none and dance.mean_duration() == 1.0
}

test "in a toss-up every run is rejected" {
  decoded = one_dance([0.0, 0.0, 0.0, 180.0, 180.0, 180.0])
  expect decoded.dances[0].bearing() is none and decoded.dances[0].mean_duration() is none
  expect decoded.rejected.count(rejection => rejection.reason is :undecided(_)) == 6
}

test "dances can be interleaved, and one with no readable run is still reported" {
  input = [
    run_of(1, "b", 0.0),
    Run { line: 2, dance: "c", reading: :unreadable(:bad_time) },
    run_of(3, "a", 180.0),
    Run { line: 4, dance: "", reading: :unreadable(:no_dance) },
    run_of(5, "b", 0.0),
  ]

  decoded = decode(input, greenwich)
  expect decoded.dances.map(dance => "{dance.name} {dance.lines()}")
    == ["b [1, 5]", "c []", "a [3]"]
  expect decoded.rejected.map(rejection => rejection.line) == [2, 4]
}

test "the mean of any durations lies among them" (durations: [Seconds; 3]) {
  dance = decode(durations.map(duration => run_of(1, "a", 0.0, duration)), greenwich).dances[0]
  mean = dance.mean_duration() else panic("they all agree")
  expect durations.any(duration => duration <= mean) and durations.any(duration => duration >= mean)
}

fn mean_of(durations: [F64]) -> F64? {
  input = durations.map(duration => run_of(1, "a", 0.0, duration))
  decode(input, greenwich).dances[0].mean_duration()
}

type Digits = Int where 1 <= it < 1_000_000_000_000
type Places = Int where 0 <= it <= 12

test "a mean that can be written out is just what that text reads as" (
  center: Digits,
  gaps: List<(Digits, Digits)>,
  places: Places,
) {
  // Each gap adds two durations below the center, and one above that makes up for them.
  var all_digits: List<Int> = [center]
  for (first, second) in gaps {
    (a, b) = (first % center, second % center)
    all_digits.extend([center - a, center - b, center + a + b])
  }

  expect mean_of(all_digits.map(digits => F64.from_decimal(digits, -places)))
    == F64.from_decimal(center, -places)
}

test "the mean of equal durations is that duration, however large, small or long" {
  duration = each(F64.max_value(), 5e-324, 1.0 / 3.0, 2.0 / 3.0)
  expect mean_of(List.filled(each(1, 3, 7), duration)) == duration
}

test "a mean keeps 15 digits" { expect mean_of([1.0, 2.0, 2.0]) == 1.66666666666667 }

fn overlong_line_of(durations: [F64]) -> Int? {
  input = List.filled_by(durations.size, index => run_of(index + 1, "a", 0.0, durations[index]))
  decode(input, greenwich).dances[0].overlong_line()
}

test "the first of the longest runs is weighed against the lower of the middle two" {
  expect overlong_line_of([4.0, 7.0, 2.0, 7.0, 1.0, 2.0]) == 2
  expect overlong_line_of([4.0, 7.0, 2.0, 7.0, 1.0]) is none
  expect overlong_line_of([7.0]) is none
}

test "exactly three times the median isn't overlong, and the next figure up is" (
  digits: Digits,
  places: Places,
) {
  median = F64.from_decimal(digits, -places)
  expect overlong_line_of([median, F64.from_decimal(3 * digits, -places), median]) is none
  expect overlong_line_of([median, F64.from_decimal(300 * digits + 1, -places - 2), median]) == 2
}

test "durations are compared however large or small they are" {
  expect overlong_line_of([1e308, F64.max_value()]) is none
  expect overlong_line_of([5e-324, F64.max_value()]) == 2
  expect overlong_line_of([5e-324, 2e-323]) == 2
}

// A difference in the last bit shows in the report only now and then, when a figure is rounded.
test "the order of the runs changes no bit of a dance's figures" (
  draws: List<(u16, u16)>,
  seed: u64,
) {
  input = draws.map(((angle, duration)) => {
    run_of(1, "a", F64(angle % 900) / 10.0, F64(duration % 500 + 1) / 100.0)
  })

  var shuffled = copy input, rng = random.new(seed)
  rng.shuffle(edit shuffled)
  expect figures(shuffled) == figures(input)
}

fn figures(input: [Run]) -> List<(Course?, F64?)> {
  decode(input, greenwich).dances.map(dance => (dance.course(none), dance.mean_duration()))
}
