#!/bin/sh
# Runs far more than any real car has through the built program: 100 panels that share one chain of
# parts, with 1,000 hail dents each.
set -eu

awk 'BEGIN {
  printf "{\"merge_within\": 10, \"operations\": {\"paint\": 75}, \"materials\": {\"steel\": {"
  printf "\"limits\": {\"size\": 300, \"depth\": 15, \"crease_length\": 0, \"tear_length\": 0},"
  printf "\"repair_base\": 1, \"repair_per_mm\": 0.01}}, \"panels\": {"
  for (n = 0; n < 100; n++) {
    printf "%s\"panel %d\": {\"material\": \"steel\", \"forbidden_zones\": {},", n ? "," : "", n
    printf "\"outline\": {\"polygon\": [[0, 0], [4000, 0], [4000, 2500], [0, 2500]]},"
    printf "\"repair_needs\": [\"paint\"], \"replacement_cost\": 2000, \"disturbs\": [\"part %d\"]}", n
  }
  printf "}, \"parts\": {"
  for (n = 0; n < 100; n++)
    printf "%s\"part %d\": {\"refit_cost\": 5, \"disturbs\": [\"part %d\"]}", n ? "," : "", n, (n + 1) % 100
  print "}}"
}' > shop.json

# The dents are far apart on the even panels. On the odd ones they merge into one large piece.
awk 'BEGIN {
  printf "{\"vehicle_value\": 200000, \"total_loss_percent\": 80, \"marks\": {"
  for (n = 0; n < 100; n++) {
    printf "%s\"panel %d\": [", n ? "," : "", n
    step = n % 2 ? 30 : 100
    for (d = 0; d < 1000; d++) {
      printf "%s{\"kind\": \"dent\", \"depth\": 1, \"shape\": {\"circle\": ", d ? "," : ""
      printf "{\"center\": [%d, %d], \"diameter\": 20}}}", d % 40 * step, int(d / 40) * step
    }
    printf "]"
  }
  print "}}"
}' > job.json

"$PROGRAM" shop.json job.json > out
test "$(grep -c ': REPAIR$' out)" = 50
test "$(grep -c ': REPLACE$' out)" = 50

# That's 50 repairs at 1,200, 50 replacements at 2,000, 100 parts at 5 and the paint.
grep -q '^Total  *160,575.00$' out
grep -qxF 'TOTAL LOSS: the bill is 575.00 over the threshold.' out
