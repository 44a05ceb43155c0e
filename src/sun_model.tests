// A second way to find the sun, for tests to compare with.
import ./sun { Location }

pub type UnixSeconds = Int where 0 <= it <= 4_102_444_800  // From 1970 to 2100.

// The PSA algorithm (Blanco-Muriel and others, 2001), which has its own constants and works in
// radians with spherical trigonometry. It returns the azimuth and the elevation.
pub fn psa_position(location: Location, unix_seconds: Int) -> (F64, F64) {
  n = F64(unix_seconds) / 86_400.0 + 2_440_587.5 - 2_451_545.0
  node = 2.1429 - 0.0010394594 * n
  anomaly = 6.24006 + 0.0172019699 * n
  longitude = 4.895063
    + 0.017202791698 * n
    + 0.03341607 * anomaly.sin()
    + 0.00034894 * (2.0 * anomaly).sin()
    - 0.0001134
    - 0.0000203 * node.sin()
  obliquity = 0.4090928 - 6.214e-9 * n + 0.0000396 * node.cos()
  ascension = (obliquity.cos() * longitude.sin()).atan2(longitude.cos())
  declination = (obliquity.sin() * longitude.sin()).asin()

  hours = 6.6974243242 + 0.0657098283 * n + F64(unix_seconds % 86_400) / 3600.0
  hour_angle = (hours * 15.0 + location.longitude).to_radians() - ascension
  latitude = location.latitude.to_radians()
  azimuth = (-hour_angle.sin()).atan2(
    declination.tan() * latitude.cos() - latitude.sin() * hour_angle.cos()
  )
  height =
    latitude.cos() * hour_angle.cos() * declination.cos() + declination.sin() * latitude.sin()

  (azimuth, height.asin())
}
