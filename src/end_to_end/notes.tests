// The notes that the command gives a doubtful dance. Those on distances are in decoding.tests.
import server/scenarios { CommandResult, run_command }
import ../fixtures { at_greenwich, header, noon }
import ../main { calibrated, sample, with_tool }

test "a bearing that only half of the runs support is called weak" with scenarios {
  with_tool(() => {
    output = run_command(at_greenwich, input: "{sample}\na,{noon},205,1").stdout
    expect output.contains("a      210° SSW ") and output.contains("a      weak bearing")

    // A run that can't be read doesn't disagree.
    with_unreadable = run_command(at_greenwich, input: "{sample}\na,{noon},NaN,1").stdout
    expect with_unreadable.contains("a      210° SSW ") and not with_unreadable.contains("weak")
  })
}

test "a sun that's down or overhead gets a note, and the bearing is still given" with scenarios {
  with_tool(() => {
    night = run_command("runs.csv --latitude 51.5 --longitude 180").stdout
    expect night.contains("a      30° NNE ") and night.contains("a      the sun was down")

    tropics = run_command("runs.csv --latitude 27 --longitude 0").stdout
    expect tropics.contains("a      210° SSW ")
    expect tropics.contains("a      the sun was nearly overhead")
  })
}

test "each dance gets the note for its own sun" with scenarios {
  input = """
    dance,time,angle,duration
    noon,2026-06-13T12:10:00Z,18,1
    noon,2026-06-13T12:10:02Z,20,1
    noon,2026-06-13T12:10:04Z,22,1
    night,2026-06-13T22:00:00Z,-43,2
    night,2026-06-13T22:00:03Z,-40,2
    night,2026-06-13T22:00:06Z,-37,2

    """

  stdout = """
    Dances
    dance  bearing   spread  duration  distance  runs  lines
    noon   231° SW       2°    1.00 s         -     3  2 3 4
    night  287° WNW      2°    2.00 s         -     3  5 6 7

    Notes
    dance  note
    noon   the sun was nearly overhead, so its azimuth is unreliable
    night  the sun was down: check the times' offsets and the hive's location

    6 runs in 2 dances: 6 accepted, 0 rejected

    """

  with_tool(() => {
    expect run_command("--latitude 27 --longitude 0", input) == CommandResult { stdout }
  })
}

// The sun's declination is 23.22° that noon, so these put it about 0.03° to each side of a limit.
test "the notes about the sun begin at their limits" with scenarios {
  (latitude, is_down, is_overhead) = each(
    ("28.19", false, true),
    ("28.25", false, false),
    ("-67.58", false, false),
    ("-67.64", true, false),
  )

  with_tool(() => {
    output = run_command("runs.csv --latitude {latitude} --longitude 0").stdout
    expect output.contains("a      the sun was down") == is_down
    expect output.contains("a      the sun was nearly overhead") == is_overhead
  })
}

test "one run in the dark gets a note if it's accepted, and not if it's rejected" with scenarios {
  input = header + "a,{noon},0,1\n".repeat(3) + "a,2026-06-13T00:00:00Z"
  with_tool(() => {
    accepted = run_command(at_greenwich, input: "{input},180,1").stdout
    expect accepted.contains("4 accepted") and accepted.contains("the sun was down")

    rejected = run_command(at_greenwich, input: "{input},0,1").stdout
    expect rejected.contains("3 accepted")
    expect rejected.contains(
      "dance  note\na      long pause: these runs may be from more than one dance\n\n"
    )
  })
}

test "a bearing that leads its opposite by one run gets a note" with scenarios {
  input = """
    {header}a,2026-06-13T12:00:00Z,0,1
    a,2026-06-13T12:00:02Z,180,1
    a,2026-06-13T12:00:04Z,0,1
    a,2026-06-13T12:00:06Z,180,1
    a,2026-06-13T12:00:08Z,0,1
    a,2026-06-13T12:00:10Z,180,1
    a,2026-06-13T12:00:12Z,0,1
    b,2026-06-13T12:00:14Z,0,1
    b,2026-06-13T12:00:16Z,180,1
    b,2026-06-13T12:00:18Z,0,1
    b,2026-06-13T12:00:20Z,180,1
    b,2026-06-13T12:00:22Z,0,1
    b,2026-06-13T12:00:24Z,0,1
    c,2026-06-13T12:00:26Z,0,1
    c,2026-06-13T12:00:28Z,180,1
    c,2026-06-13T12:00:30Z,0,1
    """

  stdout = """
    Dances
    dance  bearing  spread  duration  distance  runs  lines
    a      180° S       0°    1.00 s         -     4  2 4 6 8
    b      180° S       0°    1.00 s         -     4  9 11 13 14
    c      -             -    1.00 s         -     2  15 17

    Notes
    dance  note
    a      narrow lead: the opposite direction has only one run fewer
    c      no bearing: fewer than 3 runs were accepted

    Rejected runs
    line  dance  reason
       3  a      reversed: points 0° N, opposite to its dance
       5  a      reversed: points 0° N, opposite to its dance
       7  a      reversed: points 0° N, opposite to its dance
      10  b      reversed: points 0° N, opposite to its dance
      12  b      reversed: points 0° N, opposite to its dance
      16  c      reversed: points 0° N, opposite to its dance

    16 runs in 3 dances: 10 accepted, 6 rejected

    """

  with_tool(() => {
    expect run_command(at_greenwich, input) == CommandResult { stdout }
  })
}

test "a pause of over two minutes between readable runs gets a note" with scenarios {
  input = """
    {header}a,2026-06-13T12:00:00Z,90,1
    a,2026-06-13T12:02:00Z,90,1
    a,2026-06-13T12:04:00Z,90,1
    b,2026-06-13T12:02:03Z,90,1
    b,2026-06-13T12:00:00Z,90,1
    b,2026-06-13T12:00:02Z,90,1
    c,2026-06-13T12:00:00Z,90,1
    c,2026-06-13T12:00:02Z,90,1
    c,2026-06-13T12:00:04Z,90,1
    c,2026-06-20T12:00:00Z,0,1
    """

  stdout = """
    Dances
    dance  bearing  spread  duration  distance  runs  lines
    a      271° W       1°    1.00 s         -     3  2 3 4
    b      270° W       0°    1.00 s         -     3  5 6 7
    c      270° W       0°    1.00 s         -     3  8 9 10

    Notes
    dance  note
    b      long pause: these runs may be from more than one dance
    c      long pause: these runs may be from more than one dance

    Rejected runs
    line  dance  reason
      11  c      outlier: points 179° S, off its dance's line

    10 runs in 3 dances: 9 accepted, 1 rejected

    """

  with_tool(() => {
    expect run_command(at_greenwich, input) == CommandResult { stdout }
  })
}

test "a pause is measured between the moments of a dance's own readable runs" with scenarios {
  (rows, is_noted) = each(
    ("a,2026-06-13T12:02:00.000001Z,0,1", true),
    ("a,2026-06-13T14:02:00+02:00,0,1", false),
    ("a,9999-12-31T23:59:59Z,180,1", true),
    ("a,2026-06-13T12:02:00Z,180,1\na,2026-06-13T12:04:00Z,0,1", false),
    ("a,2026-06-13T12:02:00Z,NaN,1\na,2026-06-13T12:04:00Z,0,1", true),
    ("b,2026-06-13T12:02:00Z,0,1\na,2026-06-13T12:04:00Z,0,1", true),
    ("a,2026-06-13T12:04:00Z,NaN,1", false),
  )

  with_tool(() => {
    output = run_command(at_greenwich, input: "{header}a,{noon},0,1\n{rows}").stdout
    expect output.contains("a      long pause") == is_noted
  })
}

test "an accepted run of over three times the median duration gets a note" with scenarios {
  input = """
    {header}a,2026-06-13T12:00:00Z,0,0.9
    a,2026-06-13T12:00:02Z,0,1
    a,2026-06-13T12:00:04Z,0,1.1
    a,2026-06-13T12:00:06Z,0,12
    b,2026-06-13T12:00:10Z,0,0.7
    b,2026-06-13T12:00:12Z,0,2.1
    b,2026-06-13T12:00:14Z,0,0.7
    c,2026-06-13T12:00:16Z,0,1
    c,2026-06-13T12:00:18Z,0,1
    c,2026-06-13T12:00:20Z,180,12
    c,2026-06-13T12:00:22Z,0,1
    d,2026-06-13T12:00:24Z,0,4
    d,2026-06-13T12:00:26Z,0,1
    """

  stdout = """
    Dances
    dance  bearing  spread  duration  distance  runs  lines
    a      180° S       0°    3.75 s    3450 m     4  2 3 4 5
    b      180° S       0°    1.17 s     867 m     3  6 7 8
    c      180° S       0°    1.00 s     700 m     3  9 10 12
    d      -             -    2.50 s    2200 m     2  13 14

    Notes
    dance  note
    a      uneven durations: line 5 is over three times the median
    d      no bearing: fewer than 3 runs were accepted
    d      uneven durations: line 13 is over three times the median

    Rejected runs
    line  dance  reason
      11  c      reversed: points 0° N, opposite to its dance

    13 runs in 4 dances: 12 accepted, 1 rejected

    """

  with_tool(() => {
    expect run_command(calibrated, input) == CommandResult { stdout }
  })
}

test "a dance's notes come in a fixed order" with scenarios {
  input = """
    {header}a,2026-06-13T12:00:00Z,0,3
    a,2026-06-13T12:00:02Z,180,1
    a,2026-06-13T12:00:04Z,0,3
    a,2026-06-13T12:00:06Z,180,1
    a,2026-06-13T12:00:08Z,90,1
    a,2026-06-13T12:04:00Z,0,12
    """

  stdout = """
    Dances
    dance  bearing  spread  duration  distance  runs  lines
    a      181° S       1°    6.00 s   ~5700 m     3  2 4 7

    Notes
    dance  note
    a      weak bearing: half or more of the runs disagree with it
    a      rough distance: the duration is outside the calibration
    a      narrow lead: the opposite direction has only one run fewer
    a      long pause: these runs may be from more than one dance
    a      uneven durations: line 7 is over three times the median

    Rejected runs
    line  dance  reason
       3  a      reversed: points 0° N, opposite to its dance
       5  a      reversed: points 0° N, opposite to its dance
       6  a      outlier: points 270° W, off its dance's line

    6 runs in 1 dance: 3 accepted, 3 rejected

    """

  with_tool(() => {
    expect run_command(calibrated, input) == CommandResult { stdout }
  })
}
