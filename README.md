# Waggle Dance Decoder

A honeybee that has found food tells the hive where it is by dancing on the vertical comb. She walks
a short straight line while she shakes her body, which is a **waggle run**, and then circles back on
a **return run** to do it again. One bee's series of runs is a **dance**. A waggle run's angle from
straight up is the food's direction from the sun, and a longer run means a longer flight.

`waggle` is a command for researchers who film these dances and track the runs with software. It
reads the tracker's runs, sets aside return runs and outliers, and says where each dance points. It
gives a compass bearing, and a distance if you give it a calibration. It can also put the dances on
a map, and export them.

## Running it

From the project's folder, build the program and decode the example file. The options say where the
hive is, how the camera was tilted, and how far the bees fly for three durations of run.

    stet build
    tmp/main examples/runs.csv --latitude 49.78 --longitude 9.97 --tilt 2.5 \
      --calibration 0.4=100,1.3=800,2.2=1700

That prints this report.

    Dances
    dance    bearing   spread  duration  distance  runs  lines
    blue-12  150° SSE      7°    1.25 s     761 m     4  2 3 5 7
    red-7    352° N        4°    3.08 s   ~2577 m     3  8 9 10
    white-3  -              -    0.62 s     271 m     2  11 12

    Notes
    dance    note
    red-7    rough distance: the duration is outside the calibration
    white-3  no bearing: fewer than 3 runs were accepted

    Rejected runs
    line  dance    reason
       4  blue-12  reversed: points 328° NNW, opposite to its dance
       6  blue-12  outlier: points 227° SW, off its dance's line

    11 runs in 3 dances: 9 accepted, 2 rejected

Bearings are from true north, unless you give `--declination`. A run is known by its line in the
file. `runs` and `lines` are a dance's accepted runs, `duration` is their mean, and `spread` is their
root-mean-square angle from the bearing. A dance with one or two accepted runs has no bearing, but it
still gets a duration and a distance.

### Your own runs

The input is a CSV file, or standard input, with a header and a row for each run. It needs these
columns, in any order.

| Column | What it holds |
|-|-|
| `dance` | Any name, which the runs of one dance share |
| `time` | When the run was filmed, with its offset from UTC, as in `2026-06-21T10:15:02+02:00` |
| `angle` | Degrees clockwise from the top of the picture, facing the comb, from -360 to 360 |
| `duration` | Seconds |

Lines must end in LF or CRLF. With any other line break, the file may be refused, or runs may be lost
with no warning. If you join files, or your file has quotes or remarks in it, also read
[Joining files](#joining-files) and [Remarks and ditto marks](#remarks-and-ditto-marks).

### Options and exit codes

You have to give the hive's location, and the other options can be left out.

| Option | What it takes |
|-|-|
| `--latitude`, `--longitude` | The hive's location in degrees. South and west are negative |
| `--tilt` | The angle that the tracker would give to a run straight up the comb, which you can read off a plumb line. It's 0 by default |
| `--declination` | The angle from true north to magnetic north at the hive, as a chart gives it, from -180 to 180. East is positive and west is negative. With it, bearings are from magnetic north |
| `--calibration` | Two or more `SECONDS=METERS` points. Straight lines join them, so two points make a linear calibration. A distance beyond the points is marked `~`. Without this option there are no distances |
| `--format` | `table`, which is the report above and the default, or one of the exports below: `csv`, `geojson` or `runs` |

The exit code is 0 if every row could be read, 1 if the report was printed but lists unreadable rows,
2 if the options or the whole file were refused, and 3 if the report couldn't be written. It's 141 if
the reader of a pipe went away.

## How a dance is decoded

1. Each run's bearing is the sun's azimuth at that run's time, plus its angle, minus the tilt.
2. The dance's line is found by a circular mean of doubled angles, which counts opposite runs alike.
3. Each end of the line starts from the circular mean of the runs that are less than 90° from it. A
   run at just 90° is in neither half, and an end with no runs drops out. The end is then moved to
   the circular mean of the runs within 45° of it, until it stays there. The end that then has more
   such runs is the dance's heading.
4. Runs within 45° of the heading are accepted. Those within 45° of the opposite direction are
   rejected as `reversed`, and the rest as `outlier`. If the two ends tie, or the accepted runs
   don't outnumber each of those two groups, every run is rejected as `undecided`.
5. With three or more accepted runs, the heading, which is their circular mean, is the bearing.
6. Any declination is taken off the bearings of the dance and its runs, and they're rounded.

If a dance's runs, apart from a smaller number of reversed ones, are all less than 45° from their
own circular mean, they're all accepted. A still wider dance can be pulled to one side: angles of
-40, 40, -40, 40, -40 give the bearing for -40, with two outliers. Strays can also pull a wide dance
aside, with no note: adding -70 and -80 to angles of 30, -30, 30, -30, 30 turns the bearing by 60°.

Only their numbers tell return runs from waggle runs. If the tracker reports more return runs than
waggle runs for a dance, its bearing will be 180° out.

## Doubtful answers

The input can't settle these, so the dance gets a note, and no figure, verdict or exit code changes.
They follow its other notes, in this order.

| Note | When it's given |
|-|-|
| `narrow lead` | The dance has a bearing, and exactly one more accepted run than reversed runs |
| `long pause` | Two of its readable runs, accepted or not, that are neighbors in time are more than 120 seconds apart |
| `uneven durations` | Its longest accepted run lasts more than three times the median of its accepted runs. For an even count, that's the lower of the middle two. Exactly three times, as 2.1 is of 0.7, gets no note |

The last two apply with or without a bearing or a calibration. The last gives the longest run's line,
or the first such line in a tie.

## Making a map

This command writes the example's dances to a file that a map program can open.

    tmp/main examples/runs.csv --latitude 49.78 --longitude 9.97 --tilt 2.5 \
      --calibration 0.4=100,1.3=800,2.2=1700 --format geojson > dances.geojson

Open dances.geojson in a map program. In QGIS, drag it onto the window, over a base map. Each dance
that has a goal is a point, which you can label by `dance` and filter by `start` or `rough`. The
others are in the layer's table, but not on the map. `geojson` is refused without `--calibration`.

A dance's goal is where you arrive by leaving the hive on its printed bearing, and following a great
circle for its printed distance, on a sphere of radius 6,371,000 m. A dance has one if it has a
bearing, and a printed distance of at most 100,000 m, rough or not.

With `--declination`, you leave on the printed bearing as your compass shows it at the hive. Since
that's rounded from a different north, a declination with decimals can move a goal to one side, by
less than a degree as seen from the hive.

**A goal is an estimate.** At 1 km, each degree is 17 m, so a spread of 7° is about 120 m to either
side, whatever the five decimals suggest. The distance is only as good as your calibration. Read a
dance's `notes` before you trust its point.

## Using a hand compass

If your chart gives a declination of 2.7° east, add `--declination 2.7`. For 15.3° west, add
`--declination -15.3`. Each bearing, of a dance or of a run, is then the one to set on a compass that
hasn't itself been adjusted for declination, and its compass point follows it. The declination is
taken off before rounding, so a true bearing of 150.4°, with a declination of 2.7, is printed as 148°.

Whenever the option is given, even as 0, the table ends with `Bearings are from magnetic north.`, and
an export's `bearing` is called `magnetic_bearing`. No verdict, spread, duration, distance or note
changes, and the input's angles, `--tilt` and `--calibration` mean what they did.

## Exports

`--format csv` has a row for each dance, in the table's order. For the example, it prints this.

    dance,start,bearing,point,spread,duration,distance,rough,latitude,longitude,runs,lines,rejected,notes
    blue-12,2026-06-21T08:15:02Z,150,SSE,7,1.25,761,false,49.77407,9.97530,4,2 3 5 7,4:reversed 6:outlier,
    red-7,2026-06-21T13:40:31Z,352,N,4,3.08,2577,true,49.80295,9.96500,3,8 9 10,,rough distance: the duration is outside the calibration
    white-3,2026-06-21T14:02:10Z,,,,0.62,271,false,,,2,11 12,,no bearing: fewer than 3 runs were accepted

| Column | What it holds |
|-|-|
| `start` | The time of the dance's earliest readable run, accepted or not, in UTC and without any fraction of a second |
| `bearing` to `distance`, `runs`, `lines` | What the table has, without units or `~`. `point` is the compass point |
| `rough` | `true` for a distance that has a `~`, and `false` for one that hasn't |
| `latitude`, `longitude` | The goal. A longitude is at least -180 and less than 180 |
| `rejected` | The line and verdict of each rejected run, in order of line |
| `notes` | The table's notes, joined by `; ` |

Whatever is missing is an empty cell. If any rejected runs have no dance name, one last row lists
them, and has only `runs` and `rejected`.

`--format geojson` has a feature for each of those rows. Its geometry is the goal or null, and its
properties are the other columns. `lines`, `rejected` and `notes` are arrays, and anything else
that's missing is null.

`--format runs` is CSV for statistics, with a row for every run, in order of line:

    line,dance,time,bearing,point,duration,verdict,problem
    2,blue-12,2026-06-21T08:15:02Z,144,SE,1.21,accepted,

The bearing is the run's own, even if its dance has none. `verdict` is `accepted`, `reversed`,
`outlier`, `undecided` or `unreadable`. An unreadable run has a `problem`, and no time or figures.

Exports are UTF-8, and nothing is added to a name to protect it. A spreadsheet may take `=1+1` for
a formula or `3-4` for a date, so import the `dance` column as text. Send an export of someone
else's file to a file, since a name's control characters could act on your terminal.

## Joining files

You can join files, by putting one's lines after the other's. A later row that has all four names
among its cells is a new header, and the rows below it are read by its columns. Line numbers run on.
This is a safe way to join them, since it adds any final line break that's missing:

    awk 1 monday.csv tuesday.csv > both.csv

`cat` doesn't, so one file's last row can land on the same line as the next one's header. The file is
then refused, if that row is a readable run. The run is known by its time, so a later header can't
have a time in it. **An unreadable row can't always be told from a header's spare columns.** One with
no usable time may be listed nowhere, and the next file's runs are then listed as unreadable. A file
with no final line break is fine alone, or last.

A later row that isn't a readable run, and has just three of the four names, is taken for a misspelled
header, and the file is refused. **A row with fewer than three is still a run.** So a header with two
names wrong is listed as unreadable, and the rows below it are read by the columns of the file above,
which can give wrong bearings.

## Remarks and ditto marks

A quoted cell, such as a remark, may span lines. But two stray quotes also make one cell of all the
rows between them, and the input can't always say which was meant. The usual ones are ditto marks,
where a lone `"` in a cell means "the same as above". So this is the test of a cell that spans lines:

- It's a remark if it has no commas, and its row has one cell for each column.
- Otherwise, the file is refused if the cell starts and ends with a comma or a line break, as ditto
  marks leave it, or if without its quotes it would make two rows. That's two lines that each have one
  cell for each column, or two that each have a time, or an angle and a duration, in their columns.
  In a row that has one cell for each column, values after the closing quote don't count.

If a true remark is refused, take out its commas or its line breaks.

The test has two limits:

- **Stray quotes that aren't ditto marks can still hide a row,** with no warning. That can happen to
  a row that's short of cells, or to one that wasn't measured and has a remark of several lines.
- **Ditto marks can pair with a remark's quotes,** if the remark starts and ends with a line break.
  The remark's own lines are then listed as extra unreadable rows, and a row's line number can be
  one off.

## What's proved and what's tested

A rule that's proved holds for every input, and one that's only tested holds for the inputs that were
tried. `stet prove --thorough` checks the proofs, and `stet test --thorough --scripts` runs the tests.

The proofs cover the steps between reading and printing: how runs are sorted into dances, and how
each figure, note and row is worked out. They hold whenever the program doesn't stop with an internal
error. Reading the input, passing the options and results from step to step, and printing are only
tested. The one thing proved of the printed text is that, with a declination, the table ends by saying
that its bearings are from magnetic north.

These are proved of runs:
- Each run that was read ends up in exactly one place: with its own dance, or in the rejected list
  under its dance's name. No two dances have one name.
- A dance is judged on all of its readable runs and no others, and accepts just those within 45° of
  its heading. A `reversed` run is within 45° of the opposite direction, and an `outlier` is within
  45° of neither. Those limits allow under a millionth of a degree for rounding.
- An `unreadable` run keeps the problem that was found.
- If a dance has accepted runs, they outnumber its reversed runs, and they outnumber its outliers.

These are proved of a dance's figures:
- A dance has no bearing exactly when it has fewer than three accepted runs.
- Its bearing comes from its heading. That the heading is the mean of the accepted runs is checked
  on every call. Taking off a declination, and rounding, are only tested.
- A bearing is a whole number from 0 to 359, and its compass point is the nearest of the sixteen.
  The points' names and angles are only tested.
- A dance has a duration exactly when it has accepted runs, and it lies between the shortest and the
  longest of them. That it's their mean is only tested.
- A distance is never negative. For a duration within the calibration, ends included, it lies between
  the distances of the points on either side. Its exact value is only tested.
- A dance's start is the time of its earliest readable run, if it has one.
- A dance has a goal exactly when it has a bearing, and a distance of less than 100,000.5 m. Where
  the goal lies is only tested.

A dance is proved to get each of these notes exactly when its condition is met:
- It's said to be outside the calibration when its duration is beyond the first or last point. Any
  distance is then marked `~`. In an export, just those distances have `rough` as `true`.
- It gets a note on the sun when, for one of its accepted runs, the sun was worked out to be more than
  0.833° below the horizon, or more than 85° high.
- It gets `narrow lead` when it has a bearing, and exactly one more accepted run than `reversed` runs.
- It gets `long pause` when more than 120 seconds pass between one of its readable runs and the next
  in time.
- It gets `uneven durations` when an accepted run lasts more than three times their median. The note
  names the first of the longest runs. Multiplying by three is only tested.

These are proved of exports:
- `runs` has one row for each run, in order of line, under its own dance's name. The row counts as
  accepted exactly when the dance accepted that run.
- `csv` and `geojson` have one row for each dance, in order, with just its own accepted and rejected
  runs. One more row has the rejected runs with no name, if there are any. No run is left out.
- A declination changes nothing in a dance's row but its bearing, its compass point and where its
  goal lies. That it changes those correctly is only tested.

These are only tested:
- The options and the file are read correctly, so that every row becomes a run. On generated files,
  two ditto marks lose no row, a remark of several lines with no commas changes only line numbers,
  and a later header that lacks one name is refused.
- Every run, figure, note and `~` reaches the printed table. The notes about a missing or weak
  bearing are given when they should be, and so are the exit codes. The examples above are among the
  tests.
- A printed goal is within a meter of where its printed bearing and distance lead. It's compared
  with a second method at generated places, and on every bearing at the poles and the date line,
  with and without a declination.
- With a declination, each printed bearing is the one to set on a compass, to half a degree, and no
  printed verdict, spread, duration, distance or note changes. Both are tried on generated files and
  declinations. An export then uses the name `magnetic_bearing`.
- The exports are written correctly. On generated files they're read back, and agree with each other
  and with the table on every run, verdict and figure. A CSV reader and a JSON reader get generated
  names back, even ones that an input file couldn't hold.
- Joined files of readable runs give the runs that each gives alone, or are refused. They aren't
  refused if each ends with a line break and no heading holds a time. That's tried on generated files.
- A clear dance gets a heading, and the right one, and a toss-up is `undecided`. The arithmetic of a
  circular mean, and of the angle between two directions, is right.
- Runs less than 45° from their own mean are all accepted, among fewer reversed ones. That limit and
  the one of 90° also allow under a millionth of a degree for rounding.
- The sun's position matches two published examples, and is within 0.02° of a second algorithm at
  generated places and times from 1970 to 2100.
- Angles are turned into the right bearings, at generated places, times and tilts. Each run's
  verdict, and each dance's bearing, spread and duration, are compared with a plain model's.
- The order of the rows changes only the line numbers and the order of the report. A dance's notes
  come in a fixed order.
- A million runs are decoded correctly, in each format. Measured by hand, they take under two
  seconds and about 300 MB, or about three seconds and 800 MB if each is a dance of its own. A
  million scattered runs under one name are much slower, and took up to a minute.
