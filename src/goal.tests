import vectors { Vec3, vec3 }
import extra/space

fn printed(
  latitude: F64,
  longitude: F64,
  bearing: Bearing,
  meters: F64,
  declination: Declination? = none,
) -> Text? {
  goal = try find(Location { latitude, longitude }, bearing, declination, :calibrated(meters))
  "{goal.latitude} {goal.longitude}"
}

// A kilometer of a great circle is 0.0089932°.
test "a bearing is clockwise from north" {
  expect printed(0.0, 10.0, 0, 1000.0) == "0.00899 10.00000"
  expect printed(0.0, 10.0, 90, 1000.0) == "0.00000 10.00899"
  expect printed(0.0, 10.0, 180, 1000.0) == "-0.00899 10.00000"
  expect printed(0.0, 10.0, 270, 1000.0) == "0.00000 9.99101"
}

test "a magnetic bearing is clockwise from where the needle points" {
  expect printed(0.0, 10.0, 0, 1000.0, 90.0) == "0.00000 10.00899"
  expect printed(0.0, 10.0, 0, 1000.0, -90.0) == "0.00000 9.99101"
  expect printed(0.0, 10.0, 345, 1000.0, 15.0) == "0.00899 10.00000"
  expect printed(0.0, 10.0, 0, 1000.0, 0.4) == "0.00899 10.00006"
}

test "a goal is at the printed distance, up to 100 km" {
  expect printed(0.0, 0.0, 0, 1.49) == "0.00001 0.00000"
  expect printed(0.0, 0.0, 0, 1.5) == "0.00002 0.00000"
  expect printed(0.0, 0.0, 0, 100_000.5.nextafter(0.0)) == "0.89932 0.00000"
  expect printed(0.0, 0.0, 0, each(100_000.5, F64.max_value())) is none
}

test "zero has no minus sign" {
  expect printed(each(-0.0, -0.000004), each(-0.0, -0.000004), 225, 0.0) == "0.00000 0.00000"
}

test "a longitude goes on from -180 where it would reach 180" {
  expect printed(0.0, each(180.0, -180.0, 179.999996), 0, 0.0) == "0.00000 -180.00000"
  expect printed(0.0, 180.0, 90, 1000.0) == "0.00000 -179.99101"
  expect printed(0.0, -180.0, 270, 1000.0) == "0.00000 179.99101"
}

test "a flight over a pole comes down on the other side" {
  expect printed(89.999, 30.0, 0, 1000.0) == "89.99201 -150.00000"
  expect printed(-89.999, 180.0, 180, 1000.0) == "-89.99201 0.00000"
}

test "a hive at a pole is just short of it, at its own longitude" {
  expect printed(90.0, 30.0, 180, 1000.0) == "89.99101 30.00000"
  expect printed(90.0, 30.0, 90, 1000.0) == "89.99101 120.00000"
  expect printed(90.0, 30.0, 0, 1000.0) == "89.99101 -150.00000"
  expect printed(-90.0, 30.0, 0, 1000.0) == "-89.99101 30.00000"
  expect printed(-90.0, 30.0, 90, 1000.0) == "-89.99101 120.00000"

  (pole, bearing) = (each(-90.0, 90.0), each(0, 90, 180, 270))
  expect printed(pole, 30.0, bearing, 0.0) == "{pole}.00000 30.00000"
}

// Turns a globe on which x is at 0° N 0° E, and z is the north pole.
fn turned(point: Vec3<F64>, axis: Vec3<F64>, degrees: F64) -> Vec3<F64> {
  turn = space.Quat.from_axis_angle(axis, degrees.to_radians()) else panic("an axis isn't zero")
  turn.rotate(point)
}

// Moves a point along with 0° N 0° E, first up the meridian and then around the Earth's axis.
fn carried(point: Vec3<F64>, latitude: F64, longitude: F64) -> Vec3<F64> {
  turned(turned(point, vec3(0.0, -1.0, 0.0), latitude), vec3(0.0, 0.0, 1.0), longitude)
}

type Meters = Int where 0 <= it <= 100_000

// The model flies north from 0° N 0° E, turns that flight to the needle and on to the bearing, and
// moves it to the hive.
fn meters_from_model(
  hive: Location,
  bearing: Bearing,
  declination: Declination?,
  meters: Meters,
) -> F64 {
  origin = vec3(6_371_000.0, 0.0, 0.0)
  northward = carried(origin, (F64(meters) / 6_371_000.0).to_degrees(), 0.0)
  along_needle = turned(northward, origin, -(declination else 0.0))
  expected = carried(turned(along_needle, origin, -F64(bearing)), hive.latitude, hive.longitude)

  goal =
    find(hive, bearing, declination, :extrapolated(F64(meters))) else panic("it's within 100 km")
  latitude = "{goal.latitude}".to_float() else panic("a latitude is a number")
  longitude = "{goal.longitude}".to_float() else panic("a longitude is a number")
  (carried(origin, latitude, longitude) - expected).length()
}

test "a goal is within a meter of a model's, anywhere on Earth" (
  hive: Location,
  bearing: Bearing,
  declination: Declination,
  meters: Meters,
) {
  expect meters_from_model(hive, bearing, none, meters) < 0.79
  expect meters_from_model(hive, bearing, declination, meters) < 0.79
}

test "a goal is within a meter of a model's, on every bearing near a pole or the date line" {
  latitude = each(-90.0, -89.1006784, 0.000005, 89.99999, 89.9999999, 90.0)
  hive = Location { latitude, longitude: each(-180.0, 179.999995) }
  for bearing in 0..360 {
    for meters in [0, 1, 2, 1000, 100_000] {
      expect meters_from_model(hive, bearing, none, meters) < 0.79
      expect meters_from_model(hive, bearing, -15.3, meters) < 0.79
    }
  }
}
