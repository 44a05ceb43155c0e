// Finds where a dance leads, on a round Earth.
import ./calibration { Distance }
import ./compass { Bearing, Declination }
import ./sun { Location }

const earth_radius = 6_371_000.0  // Meters, as is the next.
const longest_flight = 100_000.0

// Five decimals of a degree keep a goal within 0.79 m.
type Degrees = Decimal(5)
pub type RoundedLatitude = Degrees where -90 <= it <= 90
pub type RoundedLongitude = Degrees where -180 <= it < 180

pub data Goal { latitude: RoundedLatitude, longitude: RoundedLongitude }

fn rounded(degrees: F64) -> Degrees {
  Degrees.from_float(degrees, :half_up) else panic("an angle is finite")
}

// This comes after rounding, so that 179.999999° is -180 and not 180.
fn wrapped(longitude: Degrees) -> RoundedLongitude {
  if longitude >= 180 { return longitude - 360 }
  if longitude < -180 { longitude + 360 } else { longitude }
}

// Follows a great circle. The cosine of 90° in radians is just above 0, which puts a hive at a pole
// just short of it. With extra/space's exact quarter turns, it would lose its longitude.
fn destination(hive: Location, true_degrees: F64, meters: F64) -> Goal {
  (latitude, heading) = (hive.latitude.to_radians(), true_degrees.to_radians())
  arc = meters / earth_radius

  // These give the goal on a sphere of radius 1, by the directions at the hive.
  up = arc.cos()
  north = arc.sin() * heading.cos()
  east = arc.sin() * heading.sin()

  // `outward` is away from the Earth's axis, at the hive's longitude.
  along_axis = up * latitude.sin() + north * latitude.cos()
  outward = up * latitude.cos() - north * latitude.sin()

  Goal {
    latitude: rounded(along_axis.atan2(outward.hypot(east)).to_degrees()),
    longitude: wrapped(rounded(hive.longitude + east.atan2(outward).to_degrees())),
  }
}

// It goes by the bearing and the distance as they're printed, in whole degrees and meters, so that
// a reader can check the goal, and one who follows a compass arrives there.
pub fn find(
  hive: Location,
  bearing: Bearing,
  declination: Declination?,
  distance: Distance,
) -> Goal? {
  claim (result is not none) == match distance {
    :calibrated(meters) | :extrapolated(meters) => meters < 100_000.5
    :unknown => false
  }

  printed = (try distance.meters()).round()
  degrees = compass.true_degrees(bearing, declination)
  if printed <= longest_flight { destination(hive, degrees, printed) } else { none }
}
