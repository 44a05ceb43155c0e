// Turns a waggle run's duration into a distance, along straight lines between the user's points.

pub type Amount = F64 where 0.0 <= it <= F64.max_value()

data Point { seconds: Amount, meters: Amount }

pub type Calibration { points: List<Point> } where points.size >= 2 and is_rising(points)

pub type Distance =
  | calibrated(Amount)    // The duration is within the calibration's points.
  | extrapolated(Amount)  // It's outside them, so the nearest line was extended.
  | unknown               // That line gives nothing that could be a distance.

fn is_rising(points: [Point]) -> Bool {
  every i in 1..points.size {
    points[i - 1].seconds < points[i].seconds and points[i - 1].meters < points[i].meters
  }
}

fn parse_amount(text: Str) -> Amount? { Amount.of(try text.trim().to_float()) }

fn parse_point(text: Str) -> Point? {
  (seconds, meters) = text.cut('=')
  Point { seconds: try parse_amount(seconds), meters: try parse_amount(try meters) }
}

pub Calibration is Shown {
  fn text(self) -> Text {
    @points.map(point => "{point.seconds}={point.meters}").join(",")
  }
}

pub Calibration is FromText {
  misfit = "needs two or more SECONDS=METERS that rise together, as in 0.4=100,1.7=1000"

  fn read(text: Str) -> Calibration? {
    var points = List<Point>()
    for part in text.split(',') { points.push(try parse_point(part)) }
    points.sort_by(point => point.seconds)
    if points.size < 2 or not is_rising(points) { return none }
    Calibration { points }
  }
}

// Returns the two points around `seconds`, or the two nearest if it's beyond an end.
fn Calibration.segment(self, seconds: F64) -> (Point, Point) {
  inner = @points[1..@points.size - 1]
  start = inner.partition_point(point => point.seconds <= seconds)
  (@points[start], @points[start + 1])
}

pub fn Calibration.distance(self, seconds: F64) -> Distance {
  claim if result is :calibrated(_) {
    @points.any(point => point.seconds <= seconds)
      and @points.any(point => point.seconds >= seconds)
  }

  (near, far) = @segment(seconds)
  fraction = (seconds - near.seconds) / (far.seconds - near.seconds)
  meters = Amount.of(near.meters + fraction * (far.meters - near.meters)) else return :unknown
  if near.seconds <= seconds <= far.seconds { :calibrated(meters) } else { :extrapolated(meters) }
}
