# Notes

## Rules that must always hold
1. Every format shows each run in my file exactly once: with its dance, or as rejected, with a
   reason. The formats agree on every verdict and figure.
2. A dance has a bearing if it has three or more accepted runs, and never if it has fewer.
3. A printed bearing is a whole number from 0 to 359, with the nearest of sixteen compass points.
4. A run straight up the comb points to where the sun was when that run was filmed, and a run to the
   right of up points that far clockwise from it.
5. A return run or an outlier is never averaged in, to the bearing or to the distance.
6. I'm never sent the wrong way by a toss-up between two directions, or by the order of my rows.
7. I'm never given a negative distance, or one from outside my calibration without being told.
8. When I join files that can each be read, by putting one's lines after the other's, they give the
   dances and figures that they give alone, whatever the order of their columns, so long as they
   share no dance name. If their runs are all readable, then however the files end, I get every run
   as its own file gives it, or a refusal. It's never a refusal if each file ends with a line break,
   and no heading holds a time.
9. If a dance's runs, apart from a smaller number of reversed ones, are all less than 45° from their
   own circular mean, they're all accepted.
10. A dance gets the note on a narrow lead, a long pause or uneven durations exactly when its
    condition is met, in whatever order my rows come.
11. Wherever on Earth my hive is, a printed goal is within a meter of where its dance's printed
    bearing and distance lead.
12. Any CSV or JSON reader can read my export, and gets each dance's name back, whatever characters
    it has.
13. With a declination, each bearing that I'm shown is the one to set on my compass, and the output
    says that it's magnetic, even if the declination is 0.
14. A declination changes no verdict, spread, duration, distance or note.
15. Wherever two ditto marks fall, in rows that have a cell for each column, every row is listed,
    measured or not, or the file is refused.
16. A remark of several lines of plain words, with no commas, in a row that has a cell for each
    column, changes nothing but line numbers, whatever the columns beside it hold.

## Other rules that a user would notice
- A row with a bad value, no dance name or the wrong number of cells is rejected as `unreadable`,
  and the other rows are still decoded. A time with no offset from UTC is a bad value, and so is a
  duration of 0.
- Broken quoting, a missing or repeated column, or text that isn't UTF-8 refuses the whole file. The
  message about quoting or a header gives the line that its row starts on.
- In README.md's test of a cell that spans lines, a header among the lines isn't a row, but gives the
  columns for the lines below it, and refuses the file if it repeats a name. A dance's name is tested
  as a remark is.
- A heading may span lines too. The file is refused if it starts and ends as ditto marks leave it, or
  if any line of its header then has a time, or an angle and a duration in their columns.
- Cells are separated by commas, and any kind of space around a value is dropped. A space outside a
  cell's quotes is broken quoting. Headings may be in any case, and other columns are ignored. A row
  with nothing in it isn't a run.
- Rows with the same dance name are one dance, however far apart they are in the file or in time.
  A name's case counts, and so does a character of no width, but not how an accent was typed. Two
  identical rows are two runs.
- The first header is the first line that isn't empty. A later one that repeats one of the four
  names refuses the whole file.
- A later header that starts with blank headings refuses the file if its first run has no cells for
  some of them, and is readable without them. It has been joined to an empty row, such as `,,,`.
- A byte order mark is dropped if just line breaks come between it and a header, even from the end
  of a name.
- Times are read to the microsecond, and a pause runs from one run's time to the next one's.
- Durations are compared with three times their median as decimals, to 15 or more digits.
- If an option is given twice, the last one counts.
- Dances are listed in the order that they first appear, and rejected runs in order of line.
- A mean duration is taken to 15 significant digits, so that one which falls on an end of the
  calibration counts as inside it. The distance comes from that, and not from the printed duration.
- A calibration's points may come in any order, but a longer duration must mean a longer distance.
  Where extending it gives less than 0 m, the dance has a note and no distance.
- A dance with a bearing gets the note `weak bearing` if half or more of its readable runs were
  rejected.
- Two clusters of runs can be one dance, since bees alternate from side to side. Three runs at 0° and
  three at 80° give 40°, with a spread of 40° and no note.
- A camera that looks at the comb from above or from one side isn't corrected for.
- A declination of a whole number of degrees leaves each goal where it was.
- A declination is written as the other angles are, so `+3` and `1e1` are numbers, and `3E` isn't.
- A goal's latitude and longitude have exactly five decimals, and zero has no minus sign. A
  longitude that rounds to 180 is printed as -180.
- A hive at a pole counts as just short of it, at its given longitude.
- An export gives a name as it was read: without the spaces around it, and with its accents joined
  to their letters. Control characters, which the table replaces, are kept.
- A CSV cell is quoted only if it has a comma, a quote, a carriage return or a line feed, and its
  quotes are doubled. Rows end with a line feed.
- An export has no summary line. For a file with no runs, it's just the header, or a collection's
  first and last lines.
