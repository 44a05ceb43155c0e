#!/bin/sh
# Decodes a million runs in each format: half of them in dances of ten, and half in one huge dance.
set -eu

# In each ten runs, seven point 30° right of the noon sun, two are reversed and one is an outlier.
awk 'BEGIN {
  split("20 40 210 25 35 120 30 205 28 32", angles, " ")
  print "dance,time,angle,duration"
  for (run = 0; run < 1000000; run++) {
    dance = run < 500000 ? "d" int(run / 10) : "huge"
    print dance ",2026-06-13T12:00:00Z," angles[run % 10 + 1] ",1.5"
  }
}' > runs.csv

"$PROGRAM" runs.csv --latitude 51.5 --longitude 0 --calibration 1=500,2=1500 > out

test "$(tail -n 1 out)" = "1,000,000 runs in 50,001 dances: 700,000 accepted, 300,000 rejected"
test "$(grep -c '210° SSW .* 1.50 s  *1000 m' out)" = 50001
test "$(grep -c 'reversed:' out)" = 200000
test "$(grep -c 'outlier:' out)" = 100000

decode_as() {
  "$PROGRAM" runs.csv --latitude 51.5 --longitude 0 --calibration 1=500,2=1500 --format "$@" > out
}

decode_as csv
test "$(wc -l < out)" -eq 50002
test "$(grep -c ',210,SSW,.*,1.50,1000,false,51.49221,-0.00722,' out)" = 50001
test "$(grep -o ':reversed' out | wc -l)" -eq 200000

decode_as geojson
test "$(wc -l < out)" -eq 50003
test "$(grep -cF '"coordinates":[-0.00722,51.49221]' out)" = 50001
test "$(grep -o ':outlier' out | wc -l)" -eq 100000

decode_as runs
test "$(awk -F, 'NR > 1 && $1 == NR' out | wc -l)" -eq 1000000
test "$(grep -c ',accepted,$' out)" = 700000

decode_as table --declination 12
test "$(tail -n 1 out)" = "Bearings are from magnetic north."
test "$(grep -c '198° SSW .* 1.50 s  *1000 m' out)" = 50001
test "$(grep -c 'outlier: points 288° WNW' out)" = 100000

decode_as csv --declination 12
test "$(grep -c ',198,SSW,.*,1.50,1000,false,51.49221,-0.00722,' out)" = 50001

decode_as geojson --declination 12
test "$(grep -c '\[-0.00722,51.49221\].*"magnetic_bearing":198,' out)" = 50001

decode_as runs --declination 12
test "$(grep -c ',288,WNW,1.50,outlier,$' out)" = 100000
