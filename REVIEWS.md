# Reviews

## 2027-01-07, of commit 1ad0d2c
There are two bugs, and each loses a run. I found none in `--declination`. Every example here was run
with `--latitude 51.5 --longitude 0`.

### What I tried
- 400 random files (55,059 runs in 10,000 dances, with awkward names), against a separate calculation,
  at any place, tilt and declination, including the poles and the date line. With the sun within 75°
  of the horizon, the worst bearing was 0.51° off. The worst of 5,840 goals was 0.77 m off. The
  formats agreed on bearings, and a declination changed no verdict, spread, duration, distance or note.
- 150,000 dances with ties, clusters and strays. None got a bearing while it rejected a tight cluster
  that was as large as its accepted runs.
- Odd declinations, times, durations and names, and distances that end in half a meter.
- Joined, repeated, cut and linked files, stray quotes, remarks that look like runs or headers, line
  endings, the program's own output as input, a full disk, and a million runs (1.1 s).

### Bug 1: two ditto marks lose a run if the first one's row has a quoted comma
    dance,time,angle,duration,remark
    "hive 1, red",2026-06-13T12:00:00Z,90,1,"
    blue,2026-06-13T12:00:10Z,0,1,"
    blue,2026-06-13T12:00:12Z,0,1,
    blue,2026-06-13T12:00:14Z,0,1,

**The right answer** is to refuse the file with exit code 2, as it does if the name is `"hive 1 red"`.
NOTES.md says that a quoted cell may not take in another run, "as two ditto marks would", and SPEC.md
says that every input run appears exactly once.

**The program** prints `3 runs in 2 dances: 3 accepted, 0 rejected`, and exits with 0. Line 3 is
nowhere in the table or in `--format runs`, and `blue` has no bearing, though it has three good runs.

### Bug 2: joining a file that has no final line break can lose its last run
    t=2026-06-13T12:00:00Z
    printf "dance,time,angle,duration,bee\na,$t,0,1,7\na,$t,0,1,7\na,$t,0,1,7" > one.csv
    printf "bee,dance,time,angle,duration\n" > two.csv
    cat one.csv two.csv | tmp/main --latitude 51.5 --longitude 0

Each file can be read alone, and one.csv gives `a` a bearing of 180° from three runs.

**The right answer** is to show the run on line 4, as accepted or as rejected, or else to refuse the
file. SPEC.md says that every input run appears exactly once, and README.md invites joining files.

**The program** prints `2 runs in 1 dance: 2 accepted, 0 rejected`, and exits with 0. Line 4 is
nowhere, and `a` has no bearing. If two.csv also has runs, such as `8,b,$t,90,1`, they're listed as
unreadable and the exit code is 1, but line 4 is still missing. The same happens with the header
`dance,time,angle,duration,remark` in both files, if the last run's remark is empty.

### For the owner to decide
README.md or NOTES.md allows each of these, but each could hurt a user.
1. **A later header that isn't recognized gives wrong bearings.** Below `dance,time,angle,duration`,
   put `dance,time,duration,angel` and three runs with a duration of 1.2 and angles of 90, 91 and 92.
   They're accepted, as 181° and 91 s with no note, where the truth is 271° and 1.2 s. The only sign
   is one unreadable row, and exit code 1. A correct `dance,time,duration,angle` does the same if
   it's joined to a file with no final line break. Should such a file be refused?
2. **A wide dance can be 30° off, and look certain.** Angles of -40, 40, -40, 40, -40 give 140°, with
   a spread of 0°, two outliers and no note. The mean of all five is about 170°. Should a lead of one
   over the outliers get a note, as a lead of one over the reversed runs does?
3. **Return runs that lead by two turn a dance around with no note.** Three runs at 0 and five at 180
   give 0°, where the three give 180°.
4. **A file that's joined twice gives bearings to dances with two runs.** With examples/runs.csv
   twice, `white-3` gets a bearing from "4" runs. Should identical rows get a note?
5. **`--format runs` has no warning about the sun.** Runs timed at midnight are `accepted` with their
   bearings and exit code 0, so someone who uses only that export won't notice a wrong clock.
6. **A character of no width splits a dance.** `a`, and `a` followed by U+200B, are two dances that
   look the same, and two runs in each leave both without a bearing.
7. **Exports don't protect names.** `=1+1` and a terminal's escape codes come out as they went in.
8. **A million scattered runs under one name are slow.** They took 17 s, and 100,000 took 0.7 s.

## 2027-01-07, of commit bde6095
There are two more bugs: one loses a run, and one refuses a good file. The program hasn't changed
since the review above, so its findings stand, and the numbers here run on from it. The examples were
run with the same options.

### What I tried
- 50,000 random dances, each in two orders of rows, against exact arithmetic: durations, distances,
  `rough`, starts, and the notes on a weak bearing, a narrow lead, a pause and uneven durations, with
  mixed offsets and values at the limits. All were right, and the order changed no figure.
- Rule 9 on 100,000 dances, with runs up to 44.99° from the mean or its opposite. It held.
- About 190,000 dances that swing from side to side, with one to three strays. See item 9.
- Remarks of several lines beside extra columns, and ditto marks on rows with bad values.
- Leap seconds, the years 0 and 9999, times before 1970, odd offsets, and durations from 5e-324 to
  1.8e308. Two files as arguments, empty and repeated options, a closed input, and slow pipes that
  don't block.
- 200,000 joined files with byte order marks, 16,384 columns, a file of 320 MB, a million unreadable
  rows, and a calibration of 9,000 points. The slowest took 1.1 s.

### Bug 3: two ditto marks lose a good run if the first is on a row that the tracker couldn't measure
    dance,time,angle,duration,remark
    a,2026-06-13T12:00:00Z,0,1,shaded
    a,,,,"
    a,2026-06-13T12:00:04Z,0,1,"
    a,2026-06-13T12:00:06Z,0,1,

**The right answer** is to refuse the file with exit code 2, as it does if line 3 has a time. Line 4
is a run by NOTES.md's test, and a quoted cell may not take one in. SPEC.md says that every input run
appears exactly once.

**The program** prints `3 runs in 1 dance: 2 accepted, 1 rejected`, and exits with 1, which is for
line 3's bad time. Line 4 is nowhere in the table, `csv` or `runs`, and `a` has no bearing. Without the
ditto marks, it has 180° from three runs. The same happens if line 3 is `a,12:00:02,NA,1,"`.

This is close to bug 1, but needs no quoted comma. Whoever fixes them should also try the file below,
where the quoted comma is on the second row. `blue` vanishes, the other run is shown as line 2, and
the exit code is 0.

    remark,dance,time,angle,duration
    ",blue,2026-06-13T12:00:00Z,0,1
    ","hive 1, red",2026-06-13T12:00:00Z,90,1

### Bug 4: a remark of two lines refuses a good file, if columns of numbers follow it
    dance,time,angle,duration,remark,x,y,frame
    a,2026-06-13T12:00:00Z,0,1,"pollen
    left leg",120,340,1500
    a,2026-06-13T12:00:02Z,0,1,,122,338,1560
    a,2026-06-13T12:00:04Z,0,1,,121,341,1620

**The right answer** is a bearing of 180° from lines 2, 4 and 5, which it gives if the `frame` column
is removed. This is valid CSV, and NOTES.md says that a quoted cell may span lines, and that other
columns are ignored. Its test of a run could be read to fit line 3, but 340 and 1500 are outside the
quoted cell, and are the row's `y` and `frame`. The cell has only three words in it.

**The program** decodes nothing, exits with 2, and says `a quoted cell has another run inside it, on
line 2 (look for a stray quote)`. There's no such run, and no stray quote. The same happens if the
remark is followed by just one column that holds a time, such as when the run ended.

### For the owner to decide
9. **Two strays can turn a good dance by 60°, with no note.** Angles of 30, -30, 30, -30, 30 give 187°,
   with all five accepted. Add strays at -70 and -80, and it gives 127°: the strays are averaged in,
   and three good runs are called outliers, so a group of four beats a group of five. Likewise
   20, -20, 20, -20 give 180°, but with strays at 70 and 90 all six are `undecided`. Both follow
   README.md's steps, and unlike item 2, both dances are decoded well without their strays. I simulated
   dances of 4 to 10 runs with 5° of noise and one or two strays. With a swing of ±30°, 4.6% were over
   30° off with no note, and 5.4% had no bearing. At ±20° each was under 0.1%, and at ±10° there were
   none. Should the largest group of runs that agree win?
10. **Unusual line breaks can hide runs, with exit code 0.** If lines end in U+2028 or U+0085, and the
    last column is an extra one, the whole file is taken for a header, and has `0 runs`. And a lone
    carriage return, which otherwise refuses the file, loses a run if it's between two rows that end
    in ditto marks. Few files will have either. Should they be refused?
