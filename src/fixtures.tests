// The header, time and place that most tests use.
import ./dances { Setup }
import ./runs { Angle, Measurement, Reading, Seconds }
import ./sun { Location }

pub const header = "dance,time,angle,duration\n"

// On this day the equation of time is nearly 0, so at noon the sun is due south of Greenwich.
pub const noon = "2026-06-13T12:00:00Z"
pub const noon_moment = Moment.from_seconds(1_781_352_000)

pub const greenwich = Setup { hive: Location { latitude: 51.5, longitude: 0.0 }, tilt: 0.0 }
pub const at_greenwich = "--latitude 51.5 --longitude 0"

// What's read from a run that was filmed at noon.
pub fn measured(angle: Angle, duration: Seconds) -> Reading {
  :measured(Measurement { filmed: noon_moment, angle, duration })
}
