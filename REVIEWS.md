# Reviews

## 2027-01-07, of commit 1ad0d2c
There are two bugs, and each loses a run. I found none in `--declination`. Every example here was run
with `--latitude 51.5 --longitude 0`.

### What I tried
- 400 random files (55,059 runs in 10,000 dances, with awkward names), against a separate calculation,
  at any place, tilt and declination, including the poles and the date line. With the sun within 75°
  of the horizon, the worst bearing was 0.51° off. The worst of 5,840 goals was 0.77 m off. The
  formats agreed on bearings, and a declination changed no verdict, spread, duration, distance or note.
- 150,000 dances with ties, clusters and strays. None got a bearing while it rejected a tight cluster
  that was as large as its accepted runs.
- Odd declinations, times, durations and names, and distances that end in half a meter.
- Joined, repeated, cut and linked files, stray quotes, remarks that look like runs or headers, line
  endings, the program's own output as input, a full disk, and a million runs (1.1 s).

### Bug 1: two ditto marks lose a run if the first one's row has a quoted comma
    dance,time,angle,duration,remark
    "hive 1, red",2026-06-13T12:00:00Z,90,1,"
    blue,2026-06-13T12:00:10Z,0,1,"
    blue,2026-06-13T12:00:12Z,0,1,
    blue,2026-06-13T12:00:14Z,0,1,

**The right answer** is to refuse the file with exit code 2, as it does if the name is `"hive 1 red"`.
NOTES.md says that a quoted cell may not take in another run, "as two ditto marks would", and SPEC.md
says that every input run appears exactly once.

**The program** prints `3 runs in 2 dances: 3 accepted, 0 rejected`, and exits with 0. Line 3 is
nowhere in the table or in `--format runs`, and `blue` has no bearing, though it has three good runs.

### Bug 2: joining a file that has no final line break can lose its last run
    t=2026-06-13T12:00:00Z
    printf "dance,time,angle,duration,bee\na,$t,0,1,7\na,$t,0,1,7\na,$t,0,1,7" > one.csv
    printf "bee,dance,time,angle,duration\n" > two.csv
    cat one.csv two.csv | tmp/main --latitude 51.5 --longitude 0

Each file can be read alone, and one.csv gives `a` a bearing of 180° from three runs.

**The right answer** is to show the run on line 4, as accepted or as rejected, or else to refuse the
file. SPEC.md says that every input run appears exactly once, and README.md invites joining files.

**The program** prints `2 runs in 1 dance: 2 accepted, 0 rejected`, and exits with 0. Line 4 is
nowhere, and `a` has no bearing. If two.csv also has runs, such as `8,b,$t,90,1`, they're listed as
unreadable and the exit code is 1, but line 4 is still missing. The same happens with the header
`dance,time,angle,duration,remark` in both files, if the last run's remark is empty.

### For the owner to decide
README.md or NOTES.md allows each of these, but each could hurt a user.
1. **A later header that isn't recognized gives wrong bearings.** Below `dance,time,angle,duration`,
   put `dance,time,duration,angel` and three runs with a duration of 1.2 and angles of 90, 91 and 92.
   They're accepted, as 181° and 91 s with no note, where the truth is 271° and 1.2 s. The only sign
   is one unreadable row, and exit code 1. A correct `dance,time,duration,angle` does the same if
   it's joined to a file with no final line break. Should such a file be refused?
2. **A wide dance can be 30° off, and look certain.** Angles of -40, 40, -40, 40, -40 give 140°, with
   a spread of 0°, two outliers and no note. The mean of all five is about 170°. Should a lead of one
   over the outliers get a note, as a lead of one over the reversed runs does?
3. **Return runs that lead by two turn a dance around with no note.** Three runs at 0 and five at 180
   give 0°, where the three give 180°.
4. **A file that's joined twice gives bearings to dances with two runs.** With examples/runs.csv
   twice, `white-3` gets a bearing from "4" runs. Should identical rows get a note?
5. **`--format runs` has no warning about the sun.** Runs timed at midnight are `accepted` with their
   bearings and exit code 0, so someone who uses only that export won't notice a wrong clock.
6. **A character of no width splits a dance.** `a`, and `a` followed by U+200B, are two dances that
   look the same, and two runs in each leave both without a bearing.
7. **Exports don't protect names.** `=1+1` and a terminal's escape codes come out as they went in.
8. **A million scattered runs under one name are slow.** They took 17 s, and 100,000 took 0.7 s.
