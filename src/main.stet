// The waggle command, which reads a file of tracked runs and prints where each dance points.
import cli
import csv
import io
import system
import ./calibration { Calibration }
import ./compass { Declination }
import ./dances
import ./export
import ./headers
import ./reader
import ./report
import ./runs
import ./stray_quotes
import ./sun

type Format = table | csv | geojson | runs

// Turns tracked waggle runs into compass bearings.
//
// FILE is CSV, with a header and a row for each run. Its columns are dance (any name), time (as in
// 2026-06-21T14:05:09+02:00), angle (degrees clockwise from the top of the picture) and duration
// (seconds).
data Options {
  file: cli.FileOrDash?,      // the runs, which are otherwise read from standard input
  latitude: sun.Latitude,     // of the hive, negative if south
  longitude: sun.Longitude,   // of the hive, negative if west
  tilt: runs.Angle = 0.0,     // of the camera: the angle of a run that goes straight up the comb
  declination: Declination?,  // for bearings from magnetic north: east positive, west negative
  calibration: Calibration?,  // SECONDS=METERS for known flights, as in 0.4=100,1.7=1000
  format: Format = :table,    // csv and geojson list the dances, and runs lists the runs as CSV
} where format != :geojson or calibration is not none, "--format geojson needs --calibration"

Options is cli.Cli {
  file as "FILE",
  latitude as "--latitude DEGREES",
  longitude as "--longitude DEGREES",
  tilt as "--tilt DEGREES",
  declination as "--declination DEGREES",
  calibration as "--calibration POINTS",
  format as "--format"
}

table Exit        | code: u8 {
  unreadable_runs | 1
  bad_input       | 2
  output_lost     | 3
}

type NotUtf8 {}

fn read_runs(file: cli.FileOrDash?) -> List<runs.Run> {
  bytes = io.reader_or_stdin(file?.path()).read_all()
  reader.parse(bytes.utf8() else fail NotUtf8 {})
}

fn header_message(error: headers.HeaderError) -> Text {
  place = "on line {error.line}"
  match error.problem {
    :missing_column(column) => "the header has no column called {column.name}, {place}"
    :repeated_column(column) => "the header has more than one column called {column.name}, {place}"
    :joined_to_row =>
      "a header is joined to another row, {place} (look for a file with no final line break)"
  }
}

// Prints the message on standard error, with any control characters escaped, and returns the code.
fn complain(exit: Exit, message: Str) -> u8 {
  io.report(exit.code, "waggle: {system.unquoted_line(message)}")
}

fn main() -> u8 {
  options = cli.read<Options>("waggle") catch e { return cli.report(e) }
  input = read_runs(options.file) catch e {
    return complain(:bad_input, match e {
      io.Error(reason) => "{reason}"
      NotUtf8(_) => "the input isn't UTF-8 text"
      csv.ParseError(reason) => "{reason}"
      reader.BrokenRowError(row) => "in the row that starts on line {row.line}, {row.reason}"
      headers.HeaderError(header) => header_message(header)
      stray_quotes.StrayQuoteError(stray) =>
        "a quoted cell has another run inside it, on line {stray.line} (look for a stray quote)"
    })
  }

  hive = sun.Location { latitude: options.latitude, longitude: options.longitude }
  decoded = dances.decode(input, dances.Setup { hive, tilt: options.tilt })
  site = export.Site { hive, calibration: options.calibration, declination: options.declination }
  output = match options.format {
    :table => report.render(decoded, options.calibration, options.declination)
    :csv => export.dances_csv(decoded, site)
    :geojson => export.geojson(decoded, site)
    :runs => export.runs_csv(decoded, options.declination)
  }

  io.with_stdout(add => add(output)) catch e {
    return complain(:output_lost, "the output is incomplete: {e}")
  }

  unreadable = input.count(run => run.reading is :unreadable(_))
  if unreadable > 0 {
    return complain(:unreadable_runs, "{unreadable.with_noun("run", "runs")} couldn't be read")
  }

  0
}
