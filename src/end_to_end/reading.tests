// What the command reads from a file, and what it says of a row or a file that it can't read.
import server/scenarios { CommandResult, run_command }
import ../fixtures { at_greenwich, header, noon }
import ../main { calibrated, with_tool }

fn refusal(message: Str) -> CommandResult {
  CommandResult { exit_code: 2, stderr: "waggle: {message}\n" }
}

fn stray_quote_on(line: Int) -> CommandResult {
  refusal("a quoted cell has another run inside it, on line {line} (look for a stray quote)")
}

fn joined_header_on(line: Int) -> CommandResult {
  refusal(
    "a header is joined to another row, on line {line} (look for a file with no final line break)"
  )
}

fn text_after_quote(row_start: Int, line: Int) -> CommandResult {
  refusal(
    "in the row that starts on line {row_start}, there's text after a cell's closing quote,"
      + " on line {line} (a quote inside a quoted cell has to be doubled)"
  )
}

// Rows and names

test "a file is read as a spreadsheet saves it, and the last of two tilts counts" with scenarios {
  rows = [
    "\u{feff} Duration ,Video,ANGLE,Time,Dance",
    "1.1,v1,26,2027-01-07T09:30:00+11:00,Zo\u{eb}",
    " 1.2 ,v1, 30 ,2027-01-07T09:30:02+11:00, Zoe\u{308} ",
    ",,,,",
    "",
    "0.5,v1,-148,2027-01-07T09:30:04+11:00,Zo\u{eb}",
    "1.3,v1,34,2027-01-07T09:30:06+11:00,Zo\u{eb}",
  ]

  stdout = """
    Dances
    dance  bearing  spread  duration  distance  runs  lines
    Zoë    124° SE      3°    1.20 s     700 m     3  2 3 7

    Rejected runs
    line  dance  reason
       6  Zoë    reversed: points 306° NW, opposite to its dance

    4 runs in 1 dance: 3 accepted, 1 rejected

    """

  options = "--latitude -33.9 --longitude 151.2 --calibration 2=1500,0.5=100,1=500"
  with_tool(() => {
    scenarios.write_file("sheet.csv", rows.join("\r\n"))
    expect run_command("sheet.csv --tilt 90 {options} --tilt -4") == CommandResult { stdout }
  })
}

test "unreadable runs are listed, and the exit code says so" with scenarios {
  stdout = """
    Dances
    dance  bearing  spread  duration  distance  runs  lines
    a      -             -         -         -     0  -

    Notes
    dance  note
    a      no bearing: fewer than 3 runs were accepted

    Rejected runs
    line  dance  reason
       2  a      unreadable: the angle isn't a number from -360 to 360
       3  -      unreadable: the row doesn't have one cell for each column

    2 runs in 1 dance: 0 accepted, 2 rejected

    """

  with_tool(() => {
    expect run_command(at_greenwich, input: "{header}a,{noon},NaN,1\nb,{noon}\n")
      == CommandResult { exit_code: 1, stdout, stderr: "waggle: 2 runs couldn't be read\n" }
  })
}

test "a dance's name can't break its row" with scenarios {
  with_tool(() => {
    output = run_command(at_greenwich, input: "{header}\"a\n\u{1b}b\",{noon},0,1\n").stdout
    expect output.contains("\na\u{fffd}\u{fffd}b   -")
  })
}

test "a space that can't be seen, or the way an accent was typed, doesn't split a dance"
    with scenarios {
  name = each("\u{e9}\u{a0}", "\u{3000}\u{e9}", "e\u{301}")
  input = header + "\u{e9},{noon},0,1\n".repeat(2) + "{name},{noon},0,1"
  with_tool(() => {
    output = run_command(at_greenwich, input).stdout
    expect output.contains("\n\u{e9}      180° S ") and output.contains("3 runs in 1 dance:")
  })
}

test "a row whose name is blank makes no dance" with scenarios {
  name = each("\u{a0}", "\u{200b}", "\u{feff}")
  with_tool(() => {
    expect run_command(at_greenwich, input: "{header}{name},{noon},0,1").stdout.ends_with(
      "-      unreadable: the dance has no name\n\n1 run in 0 dances: 0 accepted, 1 rejected\n"
    )
  })
}

test "input that isn't a table of runs is refused" with scenarios {
  with_tool(() => {
    expect run_command("x {at_greenwich}") == refusal("\"x\": no such file or folder")
    expect run_command(at_greenwich, input: "dance,angle\n")
      == refusal("the header has no column called time, on line 1")
    expect run_command(at_greenwich, input: "dance,dance\n")
      == refusal("the header has more than one column called dance, on line 1")
    expect run_command(at_greenwich, input: "{header}\"a")
      == refusal("a quote isn't closed, on line 2")

    scenarios.write_file("latin1.csv", [u8(0xe9)])
    expect run_command("latin1.csv {at_greenwich}") == refusal("the input isn't UTF-8 text")
  })
}

// Joined files

test "the rows below a second header are read by its columns" with scenarios {
  input = """
    {header}a,2026-06-13T12:00:00Z,88,1
    a,2026-06-13T12:00:02Z,90,1
    a,2026-06-13T12:00:04Z,92,1
    dance,time,duration,angle
    b,2026-06-13T12:00:10Z,1,88
    b,2026-06-13T12:00:12Z,1,90
    b,2026-06-13T12:00:14Z,1,92
    """

  stdout = """
    Dances
    dance  bearing  spread  duration  distance  runs  lines
    a      270° W       2°    1.00 s     700 m     3  2 3 4
    b      270° W       2°    1.00 s     700 m     3  6 7 8

    6 runs in 2 dances: 6 accepted, 0 rejected

    """

  with_tool(() => {
    expect run_command(calibrated, input) == CommandResult { stdout }
  })
}

test "a later header is matched as the first is, and a dance can go on below it" with scenarios {
  input = """
    {header}a,2026-06-13T12:00:00Z,88,1
    a,2026-06-13T12:00:02Z,90,1
    {header}a,2026-06-13T12:00:04Z,92,1
    \u{feff}Angle, Dance ,video,Time,duration
    -92,b,v3,2026-06-13T12:00:10Z,2
    -90,b,v3,2026-06-13T12:00:12Z,2
    -88,b,v3,2026-06-13T12:00:14Z,2
    """

  stdout = """
    Dances
    dance  bearing  spread  duration  distance  runs  lines
    a      270° W       2°    1.00 s     700 m     3  2 3 5
    b      90° E        2°    2.00 s    1700 m     3  7 8 9

    6 runs in 2 dances: 6 accepted, 0 rejected

    """

  with_tool(() => {
    expect run_command(calibrated, input) == CommandResult { stdout }
  })
}

test "a later header that repeats a name refuses the file" with scenarios {
  input = """
    {header}a,2026-06-13T12:00:00Z,88,1
    a,2026-06-13T12:00:02Z,90,1
    a,2026-06-13T12:00:04Z,92,1
    dance,time,angle,duration,angle
    b,2026-06-13T12:00:10Z,90,1,45
    """

  with_tool(() => {
    expect run_command(at_greenwich, input)
      == refusal("the header has more than one column called angle, on line 5")
  })
}

test "a misspelled later header refuses the file" with scenarios {
  input = """
    {header}a,2026-06-13T12:00:00Z,0,1
    a,2026-06-13T12:00:02Z,0,1
    a,2026-06-13T12:00:04Z,0,1
    Dance, time ,duration,angel
    b,2026-06-13T12:00:10Z,1.2,90
    b,2026-06-13T12:00:12Z,1.2,91
    b,2026-06-13T12:00:14Z,1.2,92

    """

  with_tool(() => {
    expect run_command("{at_greenwich} --format csv", input)
      == refusal("the header has no column called angle, on line 5")
  })
}

test "a run and a header on one line refuse the file" with scenarios {
  with_spare_column = """
    dance,time,angle,duration,bee
    a,2026-06-13T12:00:00Z,0,1,7
    a,2026-06-13T12:00:02Z,0,1,7
    a,2026-06-13T12:00:04Z,0,1,7bee,dance,time,angle,duration

    """

  with_joined_name = """
    {header}a,2026-06-13T12:00:00Z,0,1
    a,2026-06-13T12:00:02Z,0,1
    a,2026-06-13T12:00:04Z,0,1dance,time,duration,angle
    b,2026-06-13T12:00:10Z,1.2,90
    b,2026-06-13T12:00:12Z,1.2,91
    b,2026-06-13T12:00:14Z,1.2,92

    """

  with_tool(() => {
    expect run_command(at_greenwich, input: with_spare_column) == joined_header_on(4)
    expect run_command(at_greenwich, input: with_joined_name) == joined_header_on(4)
  })
}

test "an empty row and a header on one line refuse the file" with scenarios {
  input = """
    dance,time,angle,duration
    a,2026-06-13T12:00:00Z,0,1
    ,,,dance,time,angle,duration
    b,2026-06-13T12:00:02Z,90,1

    """

  with_tool(() => {
    expect run_command(at_greenwich, input) == joined_header_on(3)
  })
}

// Remarks and stray quotes

test "a remark of two lines is read, with numbers or a time after it" with scenarios {
  input = """
    dance,time,angle,duration,remark,x,y,frame
    a,2026-06-13T12:00:00Z,0,1,"pollen
    left leg",120,340,1500
    a,2026-06-13T12:00:02Z,0,1,,122,338,1560
    a,2026-06-13T12:00:04Z,0,1,,121,341,1620
    dance,time,angle,duration,remark,ended
    b,2026-06-13T12:00:10Z,88,2,,2026-06-13T12:00:12Z
    b,2026-06-13T12:00:14Z,90,2,"two followers
    then none",2026-06-13T12:00:16Z
    b,2026-06-13T12:00:18Z,92,2,,2026-06-13T12:00:20Z

    """

  stdout = """
    Dances
    dance  bearing  spread  duration  distance  runs  lines
    a      180° S       0°    1.00 s         -     3  2 4 5
    b      270° W       2°    2.00 s         -     3  7 8 10

    6 runs in 2 dances: 6 accepted, 0 rejected

    """

  with_tool(() => {
    expect run_command(at_greenwich, input) == CommandResult { stdout }
  })
}

test "remarks and unmeasured rows aren't taken for headers or stray quotes" with scenarios {
  input = """
    dance,time,angle,duration,remark,hidden
    a,2026-06-13T12:00:00Z,0,1,,
    a,2026-06-13T12:00:02Z,NA,NA,angle,duration
    a,,,,"out of
    the picture",
    video,frame,x,y,bee,remark,duration,angle,time,dance
    v2,60,120,340,7,,1.2,1,2026-06-13T12:00:04Z,a
    v2,90,121,341,7,,1.4,2,2026-06-13T12:00:06Z,a
    """

  stdout = """
    line,dance,time,bearing,point,duration,verdict,problem
    2,a,2026-06-13T12:00:00Z,180,S,1.00,accepted,
    3,a,,,,,unreadable,the angle isn't a number from -360 to 360
    4,a,,,,,unreadable,the time isn't like 2026-06-21T14:05:09+02:00
    7,a,2026-06-13T12:00:04Z,181,S,1.20,accepted,
    8,a,2026-06-13T12:00:06Z,182,S,1.40,accepted,

    """

  with_tool(() => {
    expect run_command("{at_greenwich} --format runs", input)
      == CommandResult { exit_code: 1, stdout, stderr: "waggle: 2 runs couldn't be read\n" }
  })
}

test "a remark or a name with a comma can span lines, and two names don't make a header"
    with scenarios {
  input = """
    dance,time,angle,duration,remark
    a,2026-06-13T12:00:00Z,10,1,"pollen, red
    left leg"
    "hive 1, red
    frame 2",2026-06-13T12:00:02Z,90,2,
    dance,time,degrees,seconds,remark
    a,2026-06-13T12:00:04Z,20,1.5,

    """

  stdout = """
    line,dance,time,bearing,point,duration,verdict,problem
    2,a,2026-06-13T12:00:00Z,190,S,1.00,accepted,
    4,"hive 1, red
    frame 2",2026-06-13T12:00:02Z,270,W,2.00,accepted,
    6,dance,,,,,unreadable,the time isn't like 2026-06-21T14:05:09+02:00
    7,a,2026-06-13T12:00:04Z,200,SSW,1.50,accepted,

    """

  with_tool(() => {
    expect run_command("{at_greenwich} --format runs", input)
      == CommandResult { exit_code: 1, stdout, stderr: "waggle: 1 run couldn't be read\n" }
  })
}

test "a pair of stray quotes can't hide runs" with scenarios {
  input = """
    dance,time,angle,duration,remark
    a,{noon},20,1,pollen
    a,{noon},30,1,"
    a,{noon},40,1,"
    """

  with_tool(() => { expect run_command(at_greenwich, input) == stray_quote_on(3) })
}

test "two ditto marks can't hide a run beside a quoted comma" with scenarios {
  remark_last = """
    dance,time,angle,duration,remark
    "hive 1, red",2026-06-13T12:00:00Z,90,1,"
    blue,2026-06-13T12:00:10Z,0,1,"
    blue,2026-06-13T12:00:12Z,0,1,
    blue,2026-06-13T12:00:14Z,0,1,

    """

  remark_first = """
    remark,dance,time,angle,duration
    ",blue,{noon},0,1
    ","hive 1, red",{noon},90,1

    """

  with_tool(() => {
    expect run_command(at_greenwich, input: remark_last) == stray_quote_on(2)
    expect run_command(at_greenwich, input: remark_first) == stray_quote_on(2)
  })
}

test "two ditto marks can't hide a row, if one or both weren't measured" with scenarios {
  start = "dance,time,angle,duration,remark\na,{noon},0,1,shaded\n"
  first_unmeasured = """
    {start}a,,,,"
    a,2026-06-13T12:00:04Z,0,1,"
    a,2026-06-13T12:00:06Z,0,1,

    """

  second_unmeasured = """
    {start}a,2026-06-13T12:00:02Z,0,1,
    a,2026-06-13T12:00:04Z,0,1,"
    a,,,,"

    """

  with_tool(() => {
    expect run_command(at_greenwich, input: first_unmeasured) == stray_quote_on(3)
    expect run_command("{at_greenwich} --format runs", input: second_unmeasured)
      == stray_quote_on(4)
    expect run_command(at_greenwich, input: "{start}a,,,,\"\na,,,,\"\n") == stray_quote_on(3)
  })
}

test "quoting that breaks on a later line is refused with its row's line too" with scenarios {
  input = """
    dance,time,angle,duration,remark

    blue,{noon},0,1,"
    "hive 1, red",{noon},90,1,"
    """

  with_tool(() => {
    expect run_command(at_greenwich, input) == text_after_quote(3, 4)
  })
}

test "a quote that's left open above a quoted name is refused with its row's line" with scenarios {
  input = """
    dance,time,angle,duration,remark
    a,2026-06-13T12:00:00Z,0,1,
    a,2026-06-13T12:00:02Z,0,1,"faint
    a,2026-06-13T12:00:04Z,0,1,
    "hive 1, red",2026-06-13T12:00:06Z,90,1,

    """

  with_tool(() => {
    expect run_command(at_greenwich, input) == text_after_quote(3, 5)
  })
}
