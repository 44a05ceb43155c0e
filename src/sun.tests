import time
import ./sun_model { UnixSeconds, psa_position }

fn seen(latitude: Latitude, longitude: Longitude, timestamp: Str) -> Position {
  moment = time.parse(timestamp) else panic("the test's time is valid")
  position(Location { latitude, longitude }, moment)
}

fn Position.azimuth_degrees(self) -> F64 { space.angle_of(@azimuth).to_degrees().floor_mod(360.0) }

test "matches the worked example of NREL's Solar Position Algorithm" {
  sun = seen(39.742476, -105.1786, "2003-10-17T12:30:30-07:00")
  expect (sun.azimuth_degrees() - 194.34024).abs() < 0.01
  expect (sun.elevation - 39.872046).abs() < 0.01
}

test "matches Meeus's example 25.a" {
  sun = among_the_stars(-2636.5)  // October 13, 1992.
  expect (space.angle_of(sun.xy()).to_degrees().floor_mod(360.0) - 198.38083).abs() < 0.0001
  expect (sun.z.asin().to_degrees() + 7.78507).abs() < 0.0001
}

test "the midday sun is south in London and north in Sydney" {
  expect compass.bearing_of(seen(51.5, 0.0, "2026-06-13T12:00:00Z").azimuth, none) == 180
  expect compass.bearing_of(seen(-33.9, 150.0, "2026-06-13T12:00:00+10:00").azimuth, none) == 0
}

test "on the equator at an equinox, the sun rises in the east and sets in the west" {
  expect compass.bearing_of(seen(0.0, 0.0, "2026-03-20T06:07:00Z").azimuth, none) == 90
  expect compass.bearing_of(seen(0.0, 0.0, "2026-03-20T18:07:00Z").azimuth, none) == 270
}

test "the midnight sun is up, and to the north" {
  sun = seen(78.2, 15.0, "2026-06-13T00:00:00+01:00")
  expect compass.bearing_of(sun.azimuth, none) == 0 and sun.elevation > 11.0
}

test "the sun sets below -0.833°, and is nearly overhead above 85°" {
  azimuth = space.direction(0.0)
  expect not Position { azimuth, elevation: -0.833 }.has_set()
  expect Position { azimuth, elevation: (-0.833).nextafter(-90.0) }.has_set()
  expect not Position { azimuth, elevation: 85.0 }.is_nearly_overhead()
  expect Position { azimuth, elevation: 85.0.nextafter(90.0) }.is_nearly_overhead()
}

test "there's an answer at the ends of every range" {
  timestamp = each("0000-01-01T00:00:00Z", "9999-12-31T23:59:59Z")
  sun = seen(each(-90.0, 0.0, 90.0), each(-180.0, 180.0), timestamp)
  expect (sun.azimuth.length() - 1.0).abs() < 1e-12 and sun.elevation.abs() <= 90.0
}

fn sky_vector(azimuth: F64, elevation: F64) -> Vec3<F64> {
  Vec3.of(space.direction(azimuth) * elevation.cos(), elevation.sin())
}

test "agrees with another algorithm, anywhere on Earth" (location: Location, at: UnixSeconds) {
  sun = position(location, Moment.from_seconds(at))
  (azimuth, elevation) = psa_position(location, at)
  ours = sky_vector(space.angle_of(sun.azimuth), sun.elevation.to_radians())
  expect space.angle_between(ours, sky_vector(azimuth, elevation)).to_degrees() < 0.02
}
