// Turns a waggle run's duration into a distance, along straight lines between the user's points.
import unicode

pub type Amount = F64 where 0.0 <= it <= F64.max_value()

data CalibrationPoint { seconds: Amount, meters: Amount }

pub type Calibration { points: List<CalibrationPoint> } where points.size >= 2 and is_rising(points)

pub type Distance =
  | calibrated(Amount)    // The duration is within the calibration's points.
  | extrapolated(Amount)  // It's outside them, so the nearest line was extended.
  | unknown               // That line gives nothing that could be a distance.

pub fn Distance.meters(self) -> Amount? {
  match self {
    :calibrated(meters) | :extrapolated(meters) => meters
    :unknown => none
  }
}

fn is_rising(points: [CalibrationPoint]) -> Bool {
  every i in 1..points.size {
    points[i - 1].seconds < points[i].seconds and points[i - 1].meters < points[i].meters
  }
}

// Adding 0 turns -0 into 0, so that no distance is printed with a minus sign.
fn parse_amount(text: Str) -> Amount? { Amount.of((try unicode.trim(text).to_float()) + 0.0) }

fn parse_point(text: Str) -> CalibrationPoint? {
  (seconds, meters) = text.cut('=')
  CalibrationPoint { seconds: try parse_amount(seconds), meters: try parse_amount(try meters) }
}

pub Calibration is Shown {
  fn text(self) -> Text {
    @points.map(point => "{point.seconds}={point.meters}").join(",")
  }
}

pub Calibration is FromText {
  misfit = "needs two or more SECONDS=METERS that rise together, as in 0.4=100,1.7=1000"

  fn read(text: Str) -> Calibration? {
    var points = List<CalibrationPoint>()
    for part in text.split(',') { points.push(try parse_point(part)) }
    points.sort_by(point => point.seconds)
    if points.size < 2 or not is_rising(points) { return none }
    Calibration { points }
  }
}

// Returns the two points around `seconds`, or the two nearest if it's beyond an end.
fn Calibration.segment(self, seconds: F64) -> (CalibrationPoint, CalibrationPoint) {
  inner = @points[1..@points.size - 1]
  start = inner.partition_point(point => point.seconds <= seconds)
  (@points[start], @points[start + 1])
}

fn along_line(near: CalibrationPoint, far: CalibrationPoint, seconds: F64) -> F64 {
  fraction = (seconds - near.seconds) / (far.seconds - near.seconds)
  near.meters + fraction * (far.meters - near.meters)
}

// Rounding mustn't carry the distance past either point, or lose it to an overflow.
fn interpolate(near: CalibrationPoint, far: CalibrationPoint, seconds: F64) -> Amount {
  if seconds >= far.seconds { return far.meters }
  if seconds <= near.seconds { return near.meters }
  along_line(near, far, seconds).max_ignoring_nan(near.meters).min_ignoring_nan(far.meters)
}

pub fn Calibration.distance(self, seconds: F64) -> Distance {
  // It's calibrated exactly when the duration is within the points, which includes both ends.
  claim (result is :calibrated(_))
    == (@points.any(point => point.seconds <= seconds)
      and @points.any(point => point.seconds >= seconds))

  // A calibrated distance contradicts none of the user's points, so each of them gives its own.
  claim if result is :calibrated(meters) {
    every point in @points {
      (if point.seconds <= seconds { point.meters <= meters })
        and (if point.seconds >= seconds { point.meters >= meters })
    }
  }

  proof later_points_are_higher(@points)
  (near, far) = @segment(seconds)
  if near.seconds <= seconds <= far.seconds { return :calibrated(interpolate(near, far, seconds)) }
  :extrapolated(Amount.of(along_line(near, far, seconds)) else return :unknown)
}

proof fn later_points_are_higher(points: [CalibrationPoint]) {
  require every i in 1..points.size {
    points[i - 1].seconds < points[i].seconds and points[i - 1].meters < points[i].meters
  }

  claim every j in 0..points.size {
    every i in 0..j {
      points[i].seconds < points[j].seconds and points[i].meters < points[j].meters
    }
  }

  if points.size > 1 { later_points_are_higher(points[..points.size - 1]) }
}
