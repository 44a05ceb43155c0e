// What the command prints with --format runs, csv and geojson.
import server/scenarios { CommandResult, run_command }
import ../fixtures { at_greenwich, header }
import ../main { example_runs, with_tool }

const wurzburg =
  "--latitude 49.78 --longitude 9.97 --tilt 2.5 --calibration 0.4=100,1.3=800,2.2=1700"

// These have every kind of verdict but an outlier, names that need quoting, and runs with no name.
const awkward = `
  dance,time,angle,duration
  "Zoë, ""red""",2026-06-13T14:00:05+02:00,88,1.1
  tie,2026-06-13T12:00:00Z,10,0.5
  ,2026-06-13T12:00:01Z,10,0.5
  "Zoë, ""red""",2026-06-13T14:00:08+02:00,92,0
  "Zoë, ""red""",2026-06-14T00:59:59.96+13:00,-90,0.4
  hive\2,2026-06-13 12:00:00,5,1
  "Zoë, ""red""",2026-06-13T14:00:11+02:00,94,1.2
  tie,2026-06-13T12:00:03Z,-170,0.6
  tie,2026-06-13T12:00:06Z
  "Zoë, ""red""",2026-06-13T14:00:14+02:00,88,1.3
  "Zoë, ""red""",2026-06-13T14:00:17+02:00,-88,0.5
  `

fn with_four_unreadable(stdout: Str) -> CommandResult {
  CommandResult { exit_code: 1, stdout, stderr: "waggle: 4 runs couldn't be read\n" }
}

test "the runs format has a row for every run, in order of line" with scenarios {
  stdout = `
    line,dance,time,bearing,point,duration,verdict,problem
    2,"Zoë, ""red""",2026-06-13T12:00:05Z,268,W,1.10,accepted,
    3,tie,2026-06-13T12:00:00Z,190,S,0.50,undecided,
    4,,,,,,unreadable,the dance has no name
    5,"Zoë, ""red""",,,,,unreadable,the duration isn't a number above 0
    6,"Zoë, ""red""",2026-06-13T11:59:59Z,90,E,0.40,reversed,
    7,hive\2,,,,,unreadable,the time isn't like 2026-06-21T14:05:09+02:00
    8,"Zoë, ""red""",2026-06-13T12:00:11Z,274,W,1.20,accepted,
    9,tie,2026-06-13T12:00:03Z,10,N,0.60,undecided,
    10,,,,,,unreadable,the row doesn't have one cell for each column
    11,"Zoë, ""red""",2026-06-13T12:00:14Z,268,W,1.30,accepted,
    12,"Zoë, ""red""",2026-06-13T12:00:17Z,92,E,0.50,reversed,

    `

  with_tool(() => {
    expect run_command("{at_greenwich} --format runs", input: awkward)
      == with_four_unreadable(stdout)
  })
}

test "csv has a row for each dance, with its goal" with scenarios {
  stdout = `
    dance,start,bearing,point,spread,duration,distance,rough,latitude,longitude,runs,lines,rejected,notes
    blue-12,2026-06-21T08:15:02Z,150,SSE,7,1.25,761,false,49.77407,9.97530,4,2 3 5 7,4:reversed 6:outlier,
    red-7,2026-06-21T13:40:31Z,352,N,4,3.08,2577,true,49.80295,9.96500,3,8 9 10,,rough distance: the duration is outside the calibration
    white-3,2026-06-21T14:02:10Z,,,,0.62,271,false,,,2,11 12,,no bearing: fewer than 3 runs were accepted

    `

  with_tool(() => {
    expect run_command("{wurzburg} --format csv", input: example_runs) == CommandResult { stdout }
  })
}

test "csv leaves what's missing empty, and lists runs with no name last" with scenarios {
  stdout = `
    dance,start,bearing,point,spread,duration,distance,rough,latitude,longitude,runs,lines,rejected,notes
    "Zoë, ""red""",2026-06-13T11:59:59Z,270,W,3,1.20,,,,,3,2 8 11,5:unreadable 6:reversed 12:reversed,narrow lead: the opposite direction has only one run fewer
    tie,2026-06-13T12:00:00Z,,,,,,,,,0,,3:undecided 9:undecided,no bearing: fewer than 3 runs were accepted
    hive\2,,,,,,,,,,0,,7:unreadable,no bearing: fewer than 3 runs were accepted
    ,,,,,,,,,,0,,4:unreadable 10:unreadable,

    `

  with_tool(() => {
    expect run_command("{at_greenwich} --format csv", input: awkward)
      == with_four_unreadable(stdout)
  })
}

test "a dance has a goal if its printed distance is from 0 to 100,000 m" with scenarios {
  input = `
    dance,time,angle,duration
    north,2026-06-13T12:00:00Z,179.8,2
    north,2026-06-13T12:00:03Z,179.8,2
    north,2026-06-13T12:00:06Z,179.8,2
    home,2026-06-13T12:00:00Z,45,0.5
    home,2026-06-13T12:00:03Z,45,0.5
    home,2026-06-13T12:00:06Z,45,0.5
    limit,2026-06-13T12:00:00Z,0,100.5004
    limit,2026-06-13T12:00:03Z,0,100.5004
    limit,2026-06-13T12:00:06Z,0,100.5004
    beyond,2026-06-13T12:00:00Z,0,100.51
    beyond,2026-06-13T12:00:03Z,0,100.51
    beyond,2026-06-13T12:00:06Z,0,100.51
    short,2026-06-13T12:00:00Z,-90,0.2
    short,2026-06-13T12:00:03Z,-90,0.2
    short,2026-06-13T12:00:06Z,-90,0.2
    `

  stdout = `
    dance,start,bearing,point,spread,duration,distance,rough,latitude,longitude,runs,lines,rejected,notes
    north,2026-06-13T12:00:00Z,0,N,0,2.00,1500,false,51.51349,0.00000,3,2 3 4,,
    home,2026-06-13T12:00:00Z,225,SW,0,0.50,0,false,51.50000,0.00000,3,5 6 7,,
    limit,2026-06-13T12:00:00Z,180,S,0,100.50,100000,true,50.60068,0.00000,3,8 9 10,,rough distance: the duration is outside the calibration
    beyond,2026-06-13T12:00:00Z,180,S,0,100.51,100010,true,,,3,11 12 13,,rough distance: the duration is outside the calibration
    short,2026-06-13T12:00:00Z,90,E,0,0.20,,,,,3,14 15 16,,no distance: the duration is too far outside the calibration

    `

  options = "--latitude 51.5 --longitude -0.000004 --calibration 0.5=0,2.5=2000"
  with_tool(() => {
    expect run_command("{options} --format csv", input) == CommandResult { stdout }
  })
}

test "a goal can be on or across the date line" with scenarios {
  input = `
    dance,time,angle,duration
    east,2026-06-14T09:30:00+12:00,46.4,2.5
    east,2026-06-14T09:30:03+12:00,46.4,2.5
    east,2026-06-14T09:30:06+12:00,46.4,2.5
    west,2026-06-14T09:30:00+12:00,226.4,2.5
    west,2026-06-14T09:30:03+12:00,226.4,2.5
    west,2026-06-14T09:30:06+12:00,226.4,2.5
    edge,2026-06-14T09:30:00+12:00,46.4,1.564
    edge,2026-06-14T09:30:03+12:00,46.4,1.564
    edge,2026-06-14T09:30:06+12:00,46.4,1.564
    `

  stdout = `
    dance,start,bearing,point,spread,duration,distance,rough,latitude,longitude,runs,lines,rejected,notes
    east,2026-06-13T21:30:00Z,90,E,0,2.50,2000,false,-16.80000,-179.99121,3,2 3 4,,
    west,2026-06-13T21:30:00Z,270,W,0,2.50,2000,false,-16.80000,179.97121,3,5 6 7,,
    edge,2026-06-13T21:30:00Z,90,E,0,1.56,1064,false,-16.80000,-180.00000,3,8 9 10,,

    `

  options = "--latitude -16.8 --longitude 179.99 --calibration 0.5=0,2.5=2000"
  with_tool(() => {
    expect run_command("{options} --format csv", input) == CommandResult { stdout }
  })
}

test "a goal can be across a pole" with scenarios {
  input = """
    dance,time,angle,duration
    over,2026-06-13T12:00:00Z,178,1
    over,2026-06-13T12:00:02Z,180,1
    over,2026-06-13T12:00:04Z,-178,1
    away,2026-06-13T12:00:10Z,-2,1
    away,2026-06-13T12:00:12Z,0,1
    away,2026-06-13T12:00:14Z,2,1

    """

  stdout = """
    dance,start,bearing,point,spread,duration,distance,rough,latitude,longitude,runs,lines,rejected,notes
    over,2026-06-13T12:00:00Z,30,NNE,2,1.00,1000,false,89.99186,176.47949,3,2 3 4,,
    away,2026-06-13T12:00:10Z,210,SSW,2,1.00,1000,false,89.99013,2.90320,3,5 6 7,,

    """

  options = "--latitude 89.999 --longitude 30 --calibration 0=0,2=2000"
  with_tool(() => {
    expect run_command("{options} --format csv", input) == CommandResult { stdout }
  })
}

test "geojson has a feature for each dance, one to a line" with scenarios {
  stdout = `
    {"type":"FeatureCollection","features":[
    {"type":"Feature","geometry":{"type":"Point","coordinates":[9.97530,49.77407]},"properties":{"dance":"blue-12","start":"2026-06-21T08:15:02Z","bearing":150,"point":"SSE","spread":7,"duration":1.25,"distance":761,"rough":false,"runs":4,"lines":[2,3,5,7],"rejected":["4:reversed","6:outlier"],"notes":[]}},
    {"type":"Feature","geometry":{"type":"Point","coordinates":[9.96500,49.80295]},"properties":{"dance":"red-7","start":"2026-06-21T13:40:31Z","bearing":352,"point":"N","spread":4,"duration":3.08,"distance":2577,"rough":true,"runs":3,"lines":[8,9,10],"rejected":[],"notes":["rough distance: the duration is outside the calibration"]}},
    {"type":"Feature","geometry":null,"properties":{"dance":"white-3","start":"2026-06-21T14:02:10Z","bearing":null,"point":null,"spread":null,"duration":0.62,"distance":271,"rough":false,"runs":2,"lines":[11,12],"rejected":[],"notes":["no bearing: fewer than 3 runs were accepted"]}}
    ]}

    `

  with_tool(() => {
    expect run_command("{wurzburg} --format geojson", input: example_runs)
      == CommandResult { stdout }
  })
}

test "geojson has null or an empty array for what's missing" with scenarios {
  stdout = `
    {"type":"FeatureCollection","features":[
    {"type":"Feature","geometry":{"type":"Point","coordinates":[-0.01098,51.50000]},"properties":{"dance":"Zoë, \"red\"","start":"2026-06-13T11:59:59Z","bearing":270,"point":"W","spread":3,"duration":1.20,"distance":760,"rough":true,"runs":3,"lines":[2,8,11],"rejected":["5:unreadable","6:reversed","12:reversed"],"notes":["rough distance: the duration is outside the calibration","narrow lead: the opposite direction has only one run fewer"]}},
    {"type":"Feature","geometry":null,"properties":{"dance":"tie","start":"2026-06-13T12:00:00Z","bearing":null,"point":null,"spread":null,"duration":null,"distance":null,"rough":null,"runs":0,"lines":[],"rejected":["3:undecided","9:undecided"],"notes":["no bearing: fewer than 3 runs were accepted"]}},
    {"type":"Feature","geometry":null,"properties":{"dance":"hive\\2","start":null,"bearing":null,"point":null,"spread":null,"duration":null,"distance":null,"rough":null,"runs":0,"lines":[],"rejected":["7:unreadable"],"notes":["no bearing: fewer than 3 runs were accepted"]}},
    {"type":"Feature","geometry":null,"properties":{"dance":null,"start":null,"bearing":null,"point":null,"spread":null,"duration":null,"distance":null,"rough":null,"runs":0,"lines":[],"rejected":["4:unreadable","10:unreadable"],"notes":[]}}
    ]}

    `

  options = "{at_greenwich} --calibration 0.5=200,1=600 --format geojson"
  with_tool(() => {
    expect run_command(options, input: awkward) == with_four_unreadable(stdout)
  })
}

test "geojson has no features for a file with no runs" with scenarios {
  stdout = `
    {"type":"FeatureCollection","features":[
    ]}

    `

  options = "- {at_greenwich} --calibration 1=500,2=1500 --format geojson"
  with_tool(() => {
    expect run_command(options, input: header) == CommandResult { stdout }
  })
}
