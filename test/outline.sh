#!/bin/sh
# Runs a round outline with 100,000 corners through the built program, and then the same one with two
# corners swapped. Its job has one tear, which goes back and forth for five kilometers.
set -eu

write_shop() {
  awk -v twisted="$1" 'BEGIN {
    printf "{\"merge_within\": 10, \"materials\": {\"steel\": {\"repair_base\": 1, \"repair_per_mm\": 1,"
    printf "\"limits\": {\"size\": 9000, \"depth\": 15, \"crease_length\": 0, \"tear_length\": 1000000}}},"
    printf "\"panels\": {\"roof\": {\"material\": \"steel\", \"forbidden_zones\": {},"
    printf "\"replacement_cost\": 20000, \"outline\": {\"polygon\": ["
    for (n = 0; n < 100000; n++) {
      corner = twisted && n == 10000 ? 20000 : twisted && n == 20000 ? 10000 : n
      angle = 8 * atan2(1, 1) * corner / 100000
      printf "%s[%d, %d]", n ? "," : "", 900000 * cos(angle), 900000 * sin(angle)
    }
    print "]}}}}"
  }' > shop.json
}

awk 'BEGIN {
  printf "{\"vehicle_value\": 200000, \"total_loss_percent\": 80, \"marks\": {\"roof\": ["
  printf "{\"kind\": \"tear\", \"depth\": 0, \"shape\": {\"line\": {\"points\": [[0, 0]"
  for (n = 1; n <= 1001; n++) printf ",[%d, %d]", n % 2 * 3000, n % 2 * 4000
  print "]}}}]}}"
}' > job.json

write_shop 0
"$PROGRAM" shop.json job.json > out
grep -qxF '  because the tear length of mark 1 is 5005000 mm, and the limit is 1000000 mm' out

write_shop 1
code=0
"$PROGRAM" shop.json job.json > out 2> err || code=$?
test "$code" = 2
test ! -s out
grep -qF 'the outline of roof has two sides that cross' err
