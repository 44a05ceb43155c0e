// Generated runs for the tests of the report and the exports.
import time
import extra/space
import ./dances { Setup }
import ./sun
import ./sun_model { UnixSeconds }

pub type Name = a | b | c
pub type Degrees = Int where 0 <= it < 360
pub type Wobble = Int where -30 <= it <= 30
pub type Tenths = Int where 1 <= it <= 9

pub type Kind =
  | waggle(Wobble)
  | tight_waggle
  | return_run(Wobble)
  | stray(Degrees)
  | lost_by_tracker

// The run is filmed `delay` seconds after the start, so a dance's runs can be hours apart.
pub data Sample { dance: Name, kind: Kind, tenths: Tenths, delay: u16 }

// `truth` is the bearing of the flowers.
pub data Filming { setup: Setup, start: UnixSeconds, truth: Degrees }

// Returns where the run points on the ground.
pub fn Sample.bearing(self, truth: Int) -> Int? {
  match @kind {
    :waggle(wobble) => (truth + wobble).floor_mod(360)
    :tight_waggle => truth
    :return_run(wobble) => (truth + 180 + wobble) % 360
    :stray(degrees) => degrees
    :lost_by_tracker => none
  }
}

// Works backward from the bearing, as a bee does, to the angle that the tracker would report.
pub fn Sample.row(self, filming: Filming) -> Text {
  filmed = Moment.from_seconds(filming.start + @delay)
  azimuth = space.angle_of(sun.position(filming.setup.hive, filmed).azimuth).to_degrees()
  angle = @bearing(filming.truth).map(bearing => {
    "{(F64(bearing) - azimuth + filming.setup.tilt).floor_mod(360.0)}"
  })

  "{@dance.name},{time.format(filmed)},{angle else "NaN"},0.{@tenths}"
}
