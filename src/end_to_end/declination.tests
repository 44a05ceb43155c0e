// What --declination changes in each format.
import server/scenarios { CommandResult, run_command }
import ../fixtures { at_greenwich, header, noon }
import ../main { with_tool }

test "an east declination is taken off the bearings of dances and of rejected runs" with scenarios {
  input = """
    {header}blue-12,2026-06-13T12:00:00Z,-34,1.2
    blue-12,2026-06-13T12:00:01Z,-26,1.3
    blue-12,2026-06-13T12:00:02Z,150,1.1
    blue-12,2026-06-13T12:00:03Z,-30,1.4
    blue-12,2026-06-13T12:00:04Z,60,0.9
    """

  stdout = """
    Dances
    dance    bearing  spread  duration  distance  runs  lines
    blue-12  138° SE      3°    1.30 s     800 m     3  2 3 5

    Rejected runs
    line  dance    reason
       4  blue-12  reversed: points 318° NW, opposite to its dance
       6  blue-12  outlier: points 228° SW, off its dance's line

    5 runs in 1 dance: 3 accepted, 2 rejected
    Bearings are from magnetic north.

    """

  options = "{at_greenwich} --declination 12 --calibration 0.4=100,1.3=800,2.2=1700"
  with_tool(() => {
    expect run_command(options, input) == CommandResult { stdout }
  })
}

test "a west declination is added, and the tilt means what it did" with scenarios {
  input = """
    {header}red-7,2026-07-04T10:15:00-04:00,42.2,2.0
    red-7,2026-07-04T10:15:04-04:00,50.2,2.2
    red-7,2026-07-04T10:15:08-04:00,46.2,2.1
    white-3,2026-07-04T10:20:00-04:00,-20,0.6
    white-3,2026-07-04T10:20:03-04:00,160,0.6
    """

  stdout = """
    Dances
    dance    bearing  spread  duration  distance  runs  lines
    red-7    174° S       3°    2.10 s         -     3  2 3 4
    white-3  -             -         -         -     0  -

    Notes
    dance    note
    white-3  no bearing: fewer than 3 runs were accepted

    Rejected runs
    line  dance    reason
       5  white-3  undecided: points 109° ESE, and no direction leads
       6  white-3  undecided: points 289° WNW, and no direction leads

    5 runs in 2 dances: 3 accepted, 2 rejected
    Bearings are from magnetic north.

    """

  options = "--latitude 44.9 --longitude -68.67 --tilt 2.5 --declination -15.3"
  with_tool(() => {
    expect run_command(options, input) == CommandResult { stdout }
  })
}

test "a declination of 0 still says that the bearings are magnetic" with scenarios {
  input = """
    {header}a,2026-06-13T12:00:00Z,0,1
    a,2026-06-13T12:00:01Z,0,1
    a,2026-06-13T12:00:02Z,0,1
    """

  stdout = """
    Dances
    dance  bearing  spread  duration  distance  runs  lines
    a      180° S       0°    1.00 s         -     3  2 3 4

    3 runs in 1 dance: 3 accepted, 0 rejected
    Bearings are from magnetic north.

    """

  options = "{at_greenwich} --declination 0"
  with_tool(() => {
    expect run_command(options, input) == CommandResult { stdout }
  })
}

test "a declination can be at either limit" with scenarios {
  declination = each("180", "-180", "+180.0", "1.8e2")
  with_tool(() => {
    output = run_command("runs.csv {at_greenwich} --declination {declination}").stdout
    expect output.contains("a      30° NNE ")
  })
}

test "csv has a magnetic_bearing, with the declination taken off before rounding" with scenarios {
  input = """
    {header}a,2026-06-13T12:00:00Z,-29.55,1.0
    a,2026-06-13T12:00:00Z,-29.55,1.1
    a,2026-06-13T12:00:00Z,-29.55,1.2
    """

  stdout = """
    dance,start,magnetic_bearing,point,spread,duration,distance,rough,latitude,longitude,runs,lines,rejected,notes
    a,2026-06-13T12:00:00Z,148,SSE,0,1.10,,,,,3,2 3 4,,

    """

  options = "{at_greenwich} --declination 2.7 --format csv"
  with_tool(() => {
    expect run_command(options, input) == CommandResult { stdout }
  })
}

test "runs has a magnetic_bearing for every readable run" with scenarios {
  input = """
    {header}a,2026-06-13T12:00:00Z,-29.55,1.0
    a,2026-06-13T12:00:01Z,-20.3,1.1
    a,2026-06-13T12:00:02Z,155,0.8
    a,2026-06-13T12:00:03Z,?,1.2
    b,2026-06-13T12:00:04Z,90,2.0
    """

  stdout = """
    line,dance,time,magnetic_bearing,point,duration,verdict,problem
    2,a,2026-06-13T12:00:00Z,148,SSE,1.00,accepted,
    3,a,2026-06-13T12:00:01Z,157,SSE,1.10,accepted,
    4,a,2026-06-13T12:00:02Z,332,NNW,0.80,reversed,
    5,a,,,,,unreadable,the angle isn't a number from -360 to 360
    6,b,2026-06-13T12:00:04Z,267,W,2.00,accepted,

    """

  options = "{at_greenwich} --declination 2.7 --format runs"
  with_tool(() => {
    expect run_command(options, input)
      == CommandResult { exit_code: 1, stdout, stderr: "waggle: 1 run couldn't be read\n" }
  })
}

test "geojson has a magnetic_bearing" with scenarios {
  input = """
    {header}near,2026-06-13T12:00:00Z,-95,0.3
    near,2026-06-13T12:00:01Z,-85,0.3
    near,2026-06-13T12:00:02Z,-90,0.3
    """

  stdout = `
    {"type":"FeatureCollection","features":[
    {"type":"Feature","geometry":null,"properties":{"dance":"near","start":"2026-06-13T12:00:00Z","magnetic_bearing":112,"point":"ESE","spread":4,"duration":0.30,"distance":null,"rough":null,"runs":3,"lines":[2,3,4],"rejected":[],"notes":["no distance: the duration is too far outside the calibration"]}}
    ]}

    `

  options = "{at_greenwich} --declination -22 --calibration 1=500,2=1500 --format geojson"
  with_tool(() => {
    expect run_command(options, input) == CommandResult { stdout }
  })
}

// The true bearing is 150.4°, which is printed as 150. By compass, 148° leads along 150.7°.
test "a goal is where the printed magnetic bearing leads" with scenarios {
  (declination, figures) = each(
    ("0", "150,SSE,0,1.00,1000,false,51.49221,0.00722"),
    ("-22", "172,S,0,1.00,1000,false,51.49221,0.00722"),
    ("2.7", "148,SSE,0,1.00,1000,false,51.49216,0.00707"),
  )

  options = "{at_greenwich} --calibration 0=0,2=2000 --declination {declination} --format csv"
  with_tool(() => {
    output = run_command(options, input: header + "a,{noon},-29.55,1\n".repeat(3)).stdout
    expect output.lines()[1] == "a,{noon},{figures},3,2 3 4,,"
  })
}
