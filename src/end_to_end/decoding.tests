// The bearings, verdicts and distances that the command prints in its table.
import time
import server/scenarios { CommandResult, run_command }
import ../dances { Setup }
import ../fixtures { at_greenwich, header, noon }
import ../main { with_tool }
import ../printed { dances_in }
import ../samples { Degrees }
import ../sun_model { UnixSeconds, psa_position }

type Zone = Int where -48 <= it <= 56  // Quarter hours ahead of UTC.

fn local_time(at: Int, zone: Zone) -> Text {
  clock = time.format(Moment.from_seconds(at + zone * 900)).trim_suffix("Z")
  sign = if zone < 0 { "-" } else { "+" }
  "{clock}{sign}{(zone.abs() / 4).zero_pad(2)}:{(zone.abs() % 4 * 15).zero_pad(2)}"
}

// Runs the command on a dance whose mean duration is 0.4 s, with each calibration that ends there.
// It expects that end's distance, and returns the table.
fn table_at_calibration_end(durations: Str) -> Text {
  (points, distance) =
    each(("0.4=100,2.2=1700", "100 m"), ("0.4=0,2=1000", "0 m"), ("0.1=50,0.4=300", "300 m"))
  input = header + durations.words().map(duration => "a,{noon},0,{duration}\n").join("")
  output = run_command("{at_greenwich} --calibration {points}", input).stdout
  expect output.contains("0.40 s  {distance.pad_start(8)}")
  output
}

test "the tilt and the location turn the bearing" with scenarios {
  with_tool(() => {
    expect run_command("runs.csv {at_greenwich} --tilt -15").stdout.contains("a      225° SW ")
    expect run_command("runs.csv {at_greenwich} --tilt 210.3").stdout.contains("a      0° N ")
    expect run_command("runs.csv --latitude -30 --longitude 0").stdout.contains("a      30° NNE ")

    // It's 9 in the morning there, and the sun is at 112°.
    expect run_command("runs.csv --latitude 51.5 --longitude -45").stdout
      .contains("a      142° SE ")
  })
}

test "a bee that steers by another algorithm's sun is decoded, at any place, time and tilt" (
  setup: Setup,
  times: [(UnixSeconds, Zone); 3],
  truth: Degrees,
) with scenarios {
  var input: Text = header
  for (at, zone) in times {
    (azimuth, elevation) = psa_position(setup.hive, at)

    // Up to here, the 0.02° between the two algorithms moves the azimuth by under half a degree.
    if elevation.to_degrees().abs() > 87.0 { return }
    angle = (F64(truth) - azimuth.to_degrees() + setup.tilt).floor_mod(360.0)
    input.add("a,{local_time(at, zone)},{angle},1\n")
  }

  place = "--latitude {setup.hive.latitude} --longitude {setup.hive.longitude}"
  with_tool(() => {
    output = run_command("{place} --tilt {setup.tilt}", input).stdout
    row = dances_in(output)[0]
    expect row.bearing.starts_with("{truth}° ") and row.spread == "0°"
    expect output.ends_with("3 accepted, 0 rejected\n")
  })
}

test "a dance that swings widely from side to side keeps the runs of both sides" with scenarios {
  input = """
    {header}a,2026-06-13T12:00:00Z,-35,1
    a,2026-06-13T12:00:02Z,35,1
    a,2026-06-13T12:00:04Z,-35,1
    a,2026-06-13T12:00:06Z,35,1
    a,2026-06-13T12:00:08Z,-35,1
    b,2026-06-13T12:00:10Z,-35,1
    b,2026-06-13T12:00:12Z,35,1
    b,2026-06-13T12:00:14Z,-35,1
    b,2026-06-13T12:00:16Z,175,1
    b,2026-06-13T12:00:18Z,35,1
    b,2026-06-13T12:00:20Z,-35,1
    c,2026-06-13T12:00:24Z,0,1
    c,2026-06-13T12:00:26Z,0,1
    c,2026-06-13T12:00:28Z,60,1
    c,2026-06-13T12:00:30Z,0,1
    c,2026-06-13T12:00:32Z,0,1
    """

  stdout = """
    Dances
    dance  bearing  spread  duration  distance  runs  lines
    a      172° S      34°    1.00 s         -     5  2 3 4 5 6
    b      172° S      34°    1.00 s         -     5  7 8 9 11 12
    c      180° S       0°    1.00 s         -     4  13 14 16 17

    Rejected runs
    line  dance  reason
      10  b      reversed: points 355° N, opposite to its dance
      15  c      outlier: points 240° WSW, off its dance's line

    16 runs in 3 dances: 14 accepted, 2 rejected

    """

  with_tool(() => {
    expect run_command(at_greenwich, input) == CommandResult { stdout }
  })
}

test "two strays turn README.md's wide dance by 60°, with no note" with scenarios {
  wide = header + [30, -30, 30, -30, 30].map(angle => "a,{noon},{angle},1\n").join("")
  with_tool(() => {
    expect run_command(at_greenwich, input: wide).stdout.contains("\na      187° S ")
    pulled = run_command(at_greenwich, input: "{wide}a,{noon},-70,1\na,{noon},-80,1\n").stdout
    expect pulled.contains("\na      127° SE ") and not pulled.contains("Notes")
  })
}

test "a calibration gives distances, and says when it's been stretched" with scenarios {
  with_tool(() => {
    output = run_command("runs.csv {at_greenwich} --calibration 1=500,2=1500").stdout
    expect output.contains("1.20 s     700 m") and output.contains("3.25 s   ~2750 m")
    expect output.contains("b      rough distance") and not output.contains("a      rough")

    too_short = run_command("runs.csv {at_greenwich} --calibration 3=500,4=1500").stdout
    expect too_short.contains("1.20 s         -") and too_short.contains("a      no distance")
  })
}

test "a mean duration that's on an end of the calibration is inside it" with scenarios {
  durations = each("0.7 0.1 0.4", "0.1 0.4 0.7", "0.4 0.7 0.1", "0.2 0.3 0.7")
  with_tool(() => {
    expect not table_at_calibration_end(durations).contains("Notes")
  })
}

test "uneven durations whose mean is on an end of the calibration get just their own note"
    with scenarios {
  with_tool(() => {
    expect table_at_calibration_end("0.1 0.1 1")
      .contains("dance  note\na      uneven durations: line 4 is over three times the median\n\n")
  })
}
