#!/bin/sh
# Runs twenty panels with 200 hail dents each through the built program. Each of a panel's three
# actions costs about the same, and calls for five of forty parts or operations that others share.
set -eu

awk 'function draw(count) { seed = (seed * 75 + 74) % 65537; return seed % count }
function names(kind,  at, list) {
  for (at = 0; at < 5; at++) list = list sprintf("%s\"%s %d\"", at ? "," : "", kind, draw(40))
  return "[" list "]"
}
BEGIN {
  seed = 1
  printf "{\"merge_within\": 10, \"materials\": {\"steel\": {\"repair_base\": 2, \"repair_per_mm\": 0,"
  printf "\"limits\": {\"size\": 300, \"depth\": 15, \"crease_length\": 0, \"tear_length\": 0}}},"
  printf "\"panels\": {"
  for (n = 0; n < 20; n++) {
    printf "%s\"panel %d\": {\"material\": \"steel\", \"forbidden_zones\": {},", n ? "," : "", n
    printf "\"outline\": {\"polygon\": [[0, 0], [2000, 0], [2000, 1000], [0, 1000]]},"
    printf "\"repair_needs\": %s,", names("operation")
    printf "\"replacement_cost\": %d,", 370 + draw(60)
    printf "\"disturbs\": %s,", names("part")
    printf "\"paintless\": {\"size\": 60, \"depth\": 3, \"oversize_above\": 30, \"oversize_cost\": 40,"
    printf "\"prices\": [{\"up_to\": 200, \"price\": %d}],", 370 + draw(60)
    printf "\"disturbs\": %s}}", names("part")
  }
  printf "}, \"parts\": {"
  for (n = 0; n < 40; n++) printf "%s\"part %d\": {\"refit_cost\": %d}", n ? "," : "", n, 5 + draw(55)
  printf "}, \"operations\": {"
  for (n = 0; n < 40; n++) printf "%s\"operation %d\": %d", n ? "," : "", n, 5 + draw(55)
  print "}}"
}' > shop.json

awk 'BEGIN {
  printf "{\"vehicle_value\": 20000, \"total_loss_percent\": 80, \"marks\": {"
  for (n = 0; n < 20; n++) {
    printf "%s\"panel %d\": [", n ? "," : "", n
    for (d = 0; d < 200; d++) {
      printf "%s{\"kind\": \"dent\", \"depth\": 1, \"paint_intact\": true, \"shape\": ", d ? "," : ""
      printf "{\"circle\": {\"center\": [%d, %d], \"diameter\": 20}}}", d % 20 * 100, int(d / 20) * 100
    }
    printf "]"
  }
  print "}}"
}' > job.json

timeout 2 "$PROGRAM" shop.json job.json > out
test "$(grep -c ': PAINTLESS REPAIR$' out)" = 11
test "$(grep -c ': REPLACE$' out)" = 9
grep -q '^Total  *8,975.00$' out

# With every other panel kept, it's as quick, and has the bill that faked prices would give. Its
# report also ends with the bill above.
keep=$(seq -s , -f '"panel %g"' 0 2 18)
sed "s/^{/{\"keep\": [$keep], /" job.json > kept.json
timeout 2 "$PROGRAM" shop.json kept.json > out
test "$(grep -c '^panel [0-9]*[02468]: .*REPAIR$' out)" = 10

sed -E 's/("panel [0-9]*[02468]": [^_]*_zones[^_]*_needs[^_]*_cost": )[0-9]+/\1999999/g' shop.json > faked.json
"$PROGRAM" faked.json job.json > faked
echo 'With no panels kept, the bill would be 8,975.00, which is not a total loss.' >> faked
test "$(grep -v '^  because' out)" = "$(grep -v '^  because' faked)"
