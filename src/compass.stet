// Directions on the ground, and how they're shown.
import vectors { Vec2 }
import extra/space

// A unit vector whose x is north and whose y is east. That makes extra/space's positive angles
// clockwise on a map, as bearings are.
pub type Direction = Vec2<F64>

// Degrees from true north to magnetic north. East is positive.
pub type Declination = F64 where -180.0 <= it <= 180.0, "has to be from -180 to 180"

// Whole degrees clockwise from magnetic north if there's a declination, or else from true north.
pub type Bearing = Int where 0 <= it <= 359

// The angles are in half degrees, since the points are 22.5° apart.
pub table CompassPoint | label: Str | half_degrees: Int {
  n                    | "N"        | 0
  nne                  | "NNE"      | 45
  ne                   | "NE"       | 90
  ene                  | "ENE"      | 135
  e                    | "E"        | 180
  ese                  | "ESE"      | 225
  se                   | "SE"       | 270
  sse                  | "SSE"      | 315
  s                    | "S"        | 360
  ssw                  | "SSW"      | 405
  sw                   | "SW"       | 450
  wsw                  | "WSW"      | 495
  w                    | "W"        | 540
  wnw                  | "WNW"      | 585
  nw                   | "NW"       | 630
  nnw                  | "NNW"      | 675
}

// Rounds to the nearest degree. It wraps after rounding, so that 359.7° is 0 and not 360.
pub fn bearing_of(direction: Direction, declination: Declination?) -> Bearing {
  degrees = space.angle_of(direction).to_degrees() - (declination else 0.0)
  whole = degrees.round_half_ceiling().to_int() else panic("a direction is finite")
  whole.floor_mod(360)
}

// Returns where a bearing leads, in degrees clockwise from true north.
pub fn true_degrees(bearing: Bearing, declination: Declination?) -> F64 {
  (F64(bearing) + (declination else 0.0)).floor_mod(360.0)
}

// How far a point is from a bearing, by the shorter way around.
spec fn half_degrees_between(bearing: Int, point: CompassPoint) -> Int {
  apart = (2 * bearing - point.half_degrees).abs()
  min(apart, 720 - apart)
}

pub fn nearest_point(bearing: Bearing) -> CompassPoint {
  claim every other: CompassPoint {
    other == result or half_degrees_between(bearing, result) < half_degrees_between(bearing, other)
  }

  CompassPoint.all[(bearing * 16 + 180) / 360 % 16]
}
