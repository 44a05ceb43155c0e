// Finds the sun in the sky, by the low-precision method in chapters 12, 13 and 25 of Jean Meeus's
// Astronomical Algorithms. All angles are in degrees.
import vectors { Vec3, vec2, vec3 }
import extra/space
import ./compass { Direction }

pub type Latitude = F64 where -90.0 <= it <= 90.0, "has to be from -90 to 90"
pub type Longitude = F64 where -180.0 <= it <= 180.0, "has to be from -180 to 180"

// North and east are positive.
pub data Location { latitude: Latitude, longitude: Longitude }

// The elevation leaves out refraction, which doesn't change the azimuth.
pub data Position { azimuth: Direction, elevation: F64 }

// Refraction and the sun's width keep it in sight until its center is 0.833° below the horizon.
pub fn Position.has_set(self) -> Bool { @elevation < -0.833 }

// This high up, a clock that's one minute out can move the azimuth by 3° or more.
pub fn Position.is_nearly_overhead(self) -> Bool { @elevation > 85.0 }

const j2000 = Moment.from_seconds(946_728_000)  // Noon UTC on January 1, 2000.
const days_per_century = 36_525.0

fn sine(degrees: F64) -> F64 { space.direction_from_degrees(degrees).y }
fn cosine(degrees: F64) -> F64 { space.direction_from_degrees(degrees).x }

// Returns a unit vector to the sun, where x is the March equinox and z is the north celestial pole.
fn among_the_stars(days: F64) -> Vec3<F64> {
  t = days / days_per_century
  mean_longitude = 280.46646 + t * (36_000.76983 + t * 0.0003032)
  mean_anomaly = 357.52911 + t * (35_999.05029 - t * 0.0001537)
  equation_of_center = (1.914602 - t * (0.004817 + t * 0.000014)) * sine(mean_anomaly)
    + (0.019993 - t * 0.000101) * sine(2.0 * mean_anomaly)
    + 0.000289 * sine(3.0 * mean_anomaly)

  // The last terms are for aberration, and for the wobble that the moon gives the Earth's axis.
  lunar_node = 125.04 - t * 1934.136
  longitude = mean_longitude + equation_of_center - 0.00569 - 0.00478 * sine(lunar_node)
  obliquity = 23.439291 - t * 0.0130042 + 0.00256 * cosine(lunar_node)

  vec3(cosine(longitude), sine(longitude) * cosine(obliquity), sine(longitude) * sine(obliquity))
}

pub fn position(location: Location, time: Moment) -> Position {
  days = (time - j2000).float_seconds() / 86_400.0
  sun = among_the_stars(days)

  // Turning with the Earth leaves x on the local meridian, and y to the east.
  sidereal_time = 280.46061837 + 360.98564736629 * days + location.longitude
  local = sun.xy().rotate(space.direction_from_degrees(-sidereal_time))

  north = sun.z * cosine(location.latitude) - local.x * sine(location.latitude)
  up = sun.z * sine(location.latitude) + local.x * cosine(location.latitude)
  level = vec2(north, local.y)

  Position {
    azimuth: space.direction(space.angle_of(level)),
    elevation: up.atan2(level.length()).to_degrees(),
  }
}
