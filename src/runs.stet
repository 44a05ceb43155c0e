// Turns a row of the tracker's file into a run. A row with a bad value is kept along with its
// problem, so that it can be listed as rejected.
import time
import unicode
import ./headers { Columns }

// Degrees clockwise from the top of the picture. Trackers count from -180 or from 0.
pub type Angle = F64 where -360.0 <= it <= 360.0, "has to be from -360 to 360"
pub type Seconds = F64 where 0.0 < it <= F64.max_value()

pub data Measurement { filmed: Moment, angle: Angle, duration: Seconds }

pub table Problem  | message: Str {
  wrong_cell_count | "the row doesn't have one cell for each column"
  no_dance         | "the dance has no name"
  bad_time         | "the time isn't like 2026-06-21T14:05:09+02:00"
  bad_angle        | "the angle isn't a number from -360 to 360"
  bad_duration     | "the duration isn't a number above 0"
}

pub type Reading = measured(Measurement) | unreadable(Problem)

// A run is known by the line that it starts on. `dance` is empty if that couldn't be read.
pub data Run { line: Int, dance: Text, reading: Reading }

// An accent can be typed as part of its letter or after it, and the name is the same either way.
fn dance_name(cell: Str) -> Text {
  if cell.is_blank() { "" } else { unicode.nfc(unicode.trim(cell)) }
}

fn parse_angle(text: Str) -> Angle? { Angle.of(try text.to_float()) }
fn parse_seconds(text: Str) -> Seconds? { Seconds.of(try text.to_float()) }

pub fn read_values(columns: Columns, cells: [Text]) -> Reading {
  if cells[columns.dance].is_blank() { return :unreadable(:no_dance) }
  filmed = time.parse(unicode.trim(cells[columns.time])) else return :unreadable(:bad_time)
  angle = parse_angle(unicode.trim(cells[columns.angle])) else return :unreadable(:bad_angle)
  duration =
    parse_seconds(unicode.trim(cells[columns.duration])) else return :unreadable(:bad_duration)
  :measured(Measurement { filmed, angle, duration })
}

pub fn read_run(columns: Columns, line: Int, cells: [Text]) -> Run {
  // The cells may have shifted, so even the dance's name can't be trusted.
  if cells.size != columns.count {
    return Run { line, dance: "", reading: :unreadable(:wrong_cell_count) }
  }

  Run { line, dance: dance_name(cells[columns.dance]), reading: read_values(columns, cells) }
}
