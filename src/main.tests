// These tests run the real main on a simulated machine. They cover its options and its streams, and
// those in end_to_end/ cover the rest, with a file for each subject.
import server/scenarios { CommandResult, run_command, start_command }
import ./fixtures { at_greenwich, header, noon }

pub const example_runs: Str = embed "../examples/runs.csv"

pub const sample = """
  {header}a,{noon},20,1.0
  a,{noon},215,0.4
  b,{noon},0,3.0
  a,{noon},30,1.1
  a,{noon},115,0.2
  a,{noon},40,1.5
  b,{noon},4,3.5
  c,{noon},90,1
  c,{noon},270,1
  """

pub const calibrated = "{at_greenwich} --calibration 0.5=200,4=3700"

const sample_report = """
  Dances
  dance  bearing   spread  duration  distance  runs  lines
  a      210° SSW      8°    1.20 s         -     3  2 5 7
  b      -              -    3.25 s         -     2  4 8
  c      -              -         -         -     0  -

  Notes
  dance  note
  b      no bearing: fewer than 3 runs were accepted
  c      no bearing: fewer than 3 runs were accepted

  Rejected runs
  line  dance  reason
     3  a      reversed: points 35° NE, opposite to its dance
     6  a      outlier: points 295° WNW, off its dance's line
     9  c      undecided: points 270° W, and no direction leads
    10  c      undecided: points 90° E, and no direction leads

  9 runs in 3 dances: 5 accepted, 4 rejected

  """

// Runs a scene on a machine that has the files runs.csv, which is `sample`, and examples/runs.csv.
pub fn with_tool(scene: fn()) {
  scenarios.run(
    main,
    autostart: false,
    files: [("runs.csv", sample), ("examples/runs.csv", example_runs)],
    scene,
  )
}

test "decodes a file or standard input" with scenarios {
  with_tool(() => {
    expect run_command("runs.csv {at_greenwich}") == CommandResult { stdout: sample_report }
    expect run_command(at_greenwich, input: sample) == CommandResult { stdout: sample_report }
    expect run_command("- {at_greenwich}", input: sample) == CommandResult { stdout: sample_report }
    expect run_command(at_greenwich, input: header).stdout
      == "0 runs in 0 dances: 0 accepted, 0 rejected\n"
  })
}

test "the table is the default format" with scenarios {
  with_tool(() => {
    expect run_command("runs.csv {at_greenwich} --format table")
      == CommandResult { stdout: sample_report }
  })
}

test "a reader that goes away ends the tool with 141" with scenarios {
  with_tool(() => {
    process = start_command("runs.csv {at_greenwich}")
    process.close_output()
    expect process.wait_for_exit(1m) == 141
  })
}

test "a missing or impossible option is refused" with scenarios {
  options = each(
    "--latitude 51.5",
    "--longitude 0",
    "--latitude 90.1 --longitude 0",
    "--latitude 0 --longitude -181",
    "--latitude NaN --longitude 0",
    "--latitude 0 --longitude 0 --tilt 400",
    "--latitude 0 --longitude 0 --calibration 1=100",
  )

  with_tool(() => {
    result = run_command("runs.csv {options}")
    expect result.exit_code == 2 and result.stdout == ""
  })
}

test "a calibration whose distances fall is refused" with scenarios {
  options = "{at_greenwich} --calibration 1=500,2=400"
  with_tool(() => {
    result = run_command(options, input: "{header}a,{noon},0,1\n")
    expect result.exit_code == 2 and result.stdout == "" and result.stderr.contains("--calibration")
  })
}

test "a declination that isn't a number from -180 to 180 is refused" with scenarios {
  value = each(" 180.5", " 3E", " -180.001", " NaN", " inf", " -inf", " 2,7", " 3°", "=", "")
  with_tool(() => {
    result = run_command("{at_greenwich} --declination{value}", input: "{header}a,{noon},0,1\n")
    expect result.exit_code == 2 and result.stdout == "" and result.stderr.contains("--declination")
  })
}

test "an unknown format is refused" with scenarios {
  format = each("json", "RUNS", "run", "")
  with_tool(() => {
    result = run_command("runs.csv {at_greenwich} --format={format}")
    expect result.exit_code == 2 and result.stdout == "" and result.stderr.contains("--format")
  })
}

test "geojson is refused without a calibration" with scenarios {
  input = """
    {header}a,2026-06-13T12:00:00Z,0,1
    a,2026-06-13T12:00:03Z,0,1
    a,2026-06-13T12:00:06Z,0,1
    """

  with_tool(() => {
    result = run_command("{at_greenwich} --format geojson", input)
    expect result.exit_code == 2 and result.stdout == ""
    expect result.stderr.contains("--format geojson needs --calibration")
  })
}
