fn directions_of(angles: [Int]) -> List<Direction> {
  angles.map(angle => space.direction_from_degrees(F64(angle)))
}

fn fits(angles: [Int]) -> List<Fit>? {
  directions = directions_of(angles)
  heading = try find_heading(directions)
  directions.map(direction => fit(direction, heading))
}

// One letter for each run: Agrees, Reversed or Outlier.
fn verdicts(angles: [Int]) -> Text {
  found = fits(angles) else return "undecided"
  found.map(verdict => verdict.name.first_bytes(1).upper_ascii()).join("")
}

fn mean_bearing(angles: [Int]) -> Int? { compass.bearing_of(try mean(directions_of(angles)), none) }

test "the mean goes the short way around" {
  expect mean_bearing([350, 10]) == 0
  expect mean_bearing([340, 350, 0]) == 350
  expect mean_bearing([170, -170]) == 180
}

test "there's no mean of nothing, or of directions that cancel" {
  expect mean_bearing([]) is none
  expect mean_bearing([10, 190]) is none
  expect mean_bearing([1, 121, 241]) is none
}

test "return runs and outliers are told apart, wherever they come" {
  expect verdicts([40, 44, 222, 38, 130]) == "AARAO"
  expect verdicts([222, 130, 40, 44, 38]) == "ROAAA"
  expect verdicts([355, 175, 5, 185, 0, 180, 2]) == "ARARARA"
}

test "runs that alternate to each side of the line all agree" {
  expect verdicts([-30, 30, -30, 30]) == "AAAA"
}

test "a wide dance keeps both sides when one has more runs, and a wider one is pulled to it" {
  turn = each(0..360)
  expect verdicts([-35, 35, -35, 35, -35].map(angle => angle + turn)) == "AAAAA"
  expect verdicts([-40, 40, -40, 40, -40].map(angle => angle + turn)) == "AOAOA"
}

test "a run at just 90° from the line is in neither half, however the dance is turned" {
  turn = each(0..360)
  side = each(90, -90)
  expect verdicts([-40, 40, -40, 40, -40, 40, side].map(angle => angle + turn)) == "AAAAAAO"
}

test "a run at exactly the tolerance is on the line, however the dance is turned" {
  turn = each(0..360)
  expect verdicts([0, 0, 0, 45, -45, 135, -135].map(angle => angle + turn)) == "AAAAARR"
  expect verdicts([0, 0, 0, 0, 0, 46, -46, 134, -134].map(angle => angle + turn)) == "AAAAAOOOO"
}

test "a toss-up has no heading" {
  turn = each(0..360)
  expect verdicts([0, 2, 4, 180, 182, 184].map(angle => angle + turn)) == "undecided"
  expect verdicts([0, 0, 0, 90, 90, 90].map(angle => angle + turn)) == "undecided"
  expect verdicts([0, 0, 0, 60, 60, 60, 120, 120, 120].map(angle => angle + turn)) == "undecided"
}

test "a stray run doesn't decide a toss-up between groups that aren't quite opposite" {
  turn = each(0..360)
  expect verdicts([0, 0, 0, 65, 220, 225, 230].map(angle => angle + turn)) == "undecided"
}

test "it's no toss-up if both ends of the line settle on the same runs" {
  expect verdicts([-105, -80, -70, -45, -25, -25, -10, -5, -5, 0, 5, 10, 20, 50, 65, 80, 125])
    == "OOOAAAAAAAAAAOOOO"
}

test "outliers that line up don't beat a larger group" {
  expect verdicts([0, 0, 0, 0, 90, 90, 90, 270, 270]) == "undecided"
}

test "a lone run agrees with itself" { expect verdicts([77]) == "A" }

type Angle = Int where 0 <= it < 360

test "turning, mirroring or reordering a dance changes no verdict" (
  angles: List<Angle>,
  turn: Angle,
) {
  expect fits(angles.map(angle => angle + turn)) == fits(angles)
  expect fits(angles.map(angle => -angle)) == fits(angles)
  expect fits(angles.reversed()).map(found => found.reversed()) == fits(angles)
}

test "reordering a dance changes no bit of its heading, mean or spread" (angles: List<Angle>) {
  directions = directions_of(angles)
  reordered = directions_of(angles.sorted())
  expect find_heading(reordered) == find_heading(directions)
  expect mean(reordered) == mean(directions)
  center = mean(directions) else return
  expect spread(reordered, center) == spread(directions, center)
}

test "no two runs that agree are more than a right angle apart" (angles: List<Angle>) {
  found = fits(angles) else return
  for i, a in angles {
    for j, b in angles {
      apart = min((a - b).abs(), 360 - (a - b).abs())
      if found[i] == :agrees and found[j] == :agrees { expect apart <= 90 }
    }
  }
}

type Wobble = Int where -15 <= it <= 15

test "a dance is found among fewer return runs and a stray one" (
  truth: Angle,
  pairs: List<(Wobble, Wobble)>,
  more: [Wobble; 3],
  stray: Wobble,
) {
  waggles = pairs.map(pair => truth + pair.0) + more.map(wobble => truth + wobble)
  returns = pairs.map(pair => truth + 180 + pair.1)
  expect verdicts(returns + [truth + 90 + stray] + waggles)
    == "R".repeat(returns.size) + "O" + "A".repeat(waggles.size)
}

type Swing = Int where -80 <= it <= 80
type Lean = Int where -45 <= it <= 45

// This holds for angles that are less than 90° from 0.
fn plain_mean(angles: [F64]) -> F64 {
  across = angles.sum(angle => angle.to_radians().sin())
  across.atan2(angles.sum(angle => angle.to_radians().cos())).to_degrees()
}

// Drops the farthest angle until all that are left are less than 45° from their mean.
fn within_45_of_mean(swings: [Swing]) -> List<F64> {
  var angles = swings.map(swing => F64(swing))
  loop {
    center = plain_mean(angles)
    farthest = angles.find_max_by(angle => (angle - center).abs()) else return []
    if (angles[farthest] - center).abs() < 44.999999 { return angles }
    _ = angles.remove(farthest)
  }
}

test "runs that are less than 45° from their own mean all agree, among fewer reversed ones" (
  turn: Angle,
  swings: List<Swing>,
  leans: List<Lean>,
) {
  waggles = within_45_of_mean(swings)
  if waggles.is_empty() { return }
  opposite = plain_mean(waggles) + 180.0
  returns = leans.first_items(waggles.size - 1).map(lean => opposite + F64(lean))
  directions = (waggles + returns).map(angle => space.direction_from_degrees(angle + F64(turn)))

  expect find_heading(directions).map(heading => directions.map(own => fit(own, heading)))
    == List.filled(waggles.size, Fit.agrees) + List.filled(returns.size, Fit.reversed)
}

test "the spread is the typical angle from the center" {
  north = space.direction_from_degrees(0.0)
  expect spread(directions_of([350, 10]), north).to_fixed(6) == "10.000000"
  expect spread(directions_of([0, 0, 0, 20]), north).to_fixed(6) == "10.000000"
}
