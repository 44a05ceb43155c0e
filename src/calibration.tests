fn distance_by(text: Str, seconds: F64) -> Distance {
  (Calibration.read(text) else panic("the test's calibration is valid")).distance(seconds)
}

const curved = "0.5=100,1.5=600,2.5=1600"

test "each point gives its own distance, and a line joins it to the next" {
  expect distance_by(curved, 0.5) == :calibrated(100.0)
  expect distance_by(curved, 1.0) == :calibrated(350.0)
  expect distance_by(curved, 1.5) == :calibrated(600.0)
  expect distance_by(curved, 2.0) == :calibrated(1100.0)
  expect distance_by(curved, 2.5) == :calibrated(1600.0)
}

test "beyond the ends, the nearest line is extended" {
  expect distance_by(curved, 0.375) == :extrapolated(37.5)
  expect distance_by(curved, 3.0) == :extrapolated(2100.0)
}

test "a distance below zero, or too large to hold, is unknown" {
  expect distance_by(curved, 0.25) == :unknown
  expect distance_by(curved, 1e308) == :unknown
}

test "a point gives its own distance where the line's arithmetic wouldn't" {
  expect distance_by("1=0.2,2=0.9", 2.0) == :calibrated(0.9)
  expect distance_by("1=8e307,2={F64.max_value()}", 2.0) == :calibrated(F64.max_value())
}

test "the slightest step beyond an end isn't calibrated" {
  expect distance_by(curved, 0.5.nextafter(0.0)) is :extrapolated(_)
  expect distance_by(curved, 2.5.nextafter(3.0)) is :extrapolated(_)
}

test "a distance of -0 is read as 0" {
  expect distance_by("1=-0,2=100", 1.0) is :calibrated(meters) and meters.to_fixed(0) == "0"
}

test "points may come in any order, and one may be the origin" {
  expect distance_by("2 = 1000, 0 = 0", 0.5) == :calibrated(250.0)
  expect Calibration.read("2=1000,0=0").map(read => "{read}") == "0=0,2=1000"
}

test "any kind of space around a number is dropped" {
  expect distance_by("0=0,\u{a0}2\u{202f}=\t1000", 0.5) == :calibrated(250.0)
}

test "a calibration needs two points that rise together" {
  expect Calibration.read(each("", "1=100", "1=100,", "1,2", "1=100,2=x", "1=-5,2=100")) is none
  expect Calibration.read(each("1=100,1=200", "1=100,2=100", "1=200,2=100", "1=1,2=inf")) is none
}

type Step = Int where 1 <= it <= 500
type Hundredths = Int where 1 <= it <= 2000

test "a longer run never means a shorter flight" (steps: [(Step, Step); 4], duration: Hundredths) {
  var parts = List<Text>(), hundredths = 0, meters = 0
  for (longer, further) in steps {
    hundredths += longer
    meters += further
    parts.push("{F64(hundredths) / 100.0}={meters}")
  }

  (:calibrated(shorter) | :extrapolated(shorter)) =
    distance_by(parts.join(","), F64(duration) / 100.0) else return
  next = distance_by(parts.join(","), F64(duration + 1) / 100.0)
  expect next is :calibrated(m) | :extrapolated(m) and m > shorter
}
