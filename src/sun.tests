import time

fn seen(latitude: Latitude, longitude: Longitude, timestamp: Str) -> Position {
  moment = time.parse(timestamp) else panic("the test's time is valid")
  position(Location { latitude, longitude }, moment)
}

fn Position.azimuth_degrees(self) -> F64 { space.angle_of(@azimuth).to_degrees().floor_mod(360.0) }

test "matches the worked example of NREL's Solar Position Algorithm" {
  sun = seen(39.742476, -105.1786, "2003-10-17T12:30:30-07:00")
  expect (sun.azimuth_degrees() - 194.34024).abs() < 0.01
  expect (sun.elevation - 39.872046).abs() < 0.01
}

test "matches Meeus's example 25.a" {
  sun = among_the_stars(-2636.5)  // October 13, 1992.
  expect (space.angle_of(sun.xy()).to_degrees().floor_mod(360.0) - 198.38083).abs() < 0.0001
  expect (sun.z.asin().to_degrees() + 7.78507).abs() < 0.0001
}

test "the midday sun is south in London and north in Sydney" {
  expect compass.bearing_of(seen(51.5, 0.0, "2026-06-13T12:00:00Z").azimuth) == 180
  expect compass.bearing_of(seen(-33.9, 150.0, "2026-06-13T12:00:00+10:00").azimuth) == 0
}

test "on the equator at an equinox, the sun rises in the east and sets in the west" {
  expect compass.bearing_of(seen(0.0, 0.0, "2026-03-20T06:07:00Z").azimuth) == 90
  expect compass.bearing_of(seen(0.0, 0.0, "2026-03-20T18:07:00Z").azimuth) == 270
}

test "the midnight sun is up, and to the north" {
  sun = seen(78.2, 15.0, "2026-06-13T00:00:00+01:00")
  expect compass.bearing_of(sun.azimuth) == 0 and sun.elevation > 11.0
}

test "there's an answer at the ends of every range" {
  timestamp = each("0000-01-01T00:00:00Z", "9999-12-31T23:59:59Z")
  sun = seen(each(-90.0, 0.0, 90.0), each(-180.0, 180.0), timestamp)
  expect (sun.azimuth.length() - 1.0).abs() < 1e-12 and sun.elevation.abs() <= 90.0
}

// The PSA algorithm (Blanco-Muriel and others, 2001), which has its own constants and works in
// radians with spherical trigonometry. It returns the azimuth and the elevation.
fn psa_position(location: Location, unix_seconds: Int) -> (F64, F64) {
  n = F64(unix_seconds) / 86_400.0 + 2_440_587.5 - 2_451_545.0
  node = 2.1429 - 0.0010394594 * n
  anomaly = 6.24006 + 0.0172019699 * n
  longitude = 4.895063
    + 0.017202791698 * n
    + 0.03341607 * anomaly.sin()
    + 0.00034894 * (2.0 * anomaly).sin()
    - 0.0001134
    - 0.0000203 * node.sin()
  obliquity = 0.4090928 - 6.214e-9 * n + 0.0000396 * node.cos()
  ascension = (obliquity.cos() * longitude.sin()).atan2(longitude.cos())
  declination = (obliquity.sin() * longitude.sin()).asin()

  hours = 6.6974243242 + 0.0657098283 * n + F64(unix_seconds % 86_400) / 3600.0
  hour_angle = (hours * 15.0 + location.longitude).to_radians() - ascension
  latitude = location.latitude.to_radians()
  azimuth = (-hour_angle.sin()).atan2(
    declination.tan() * latitude.cos() - latitude.sin() * hour_angle.cos()
  )
  height =
    latitude.cos() * hour_angle.cos() * declination.cos() + declination.sin() * latitude.sin()

  (azimuth, height.asin())
}

fn sky_vector(azimuth: F64, elevation: F64) -> Vec3<F64> {
  Vec3.of(space.direction(azimuth) * elevation.cos(), elevation.sin())
}

type UnixSeconds = Int where 0 <= it <= 4_102_444_800  // From 1970 to 2100.

test "agrees with another algorithm, anywhere on Earth" (location: Location, at: UnixSeconds) {
  sun = position(location, Moment.from_seconds(at))
  (azimuth, elevation) = psa_position(location, at)
  ours = sky_vector(space.angle_of(sun.azimuth), sun.elevation.to_radians())
  expect space.angle_between(ours, sky_vector(azimuth, elevation)).to_degrees() < 0.02
}
