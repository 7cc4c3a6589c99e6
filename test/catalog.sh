#!/bin/sh
# Plans for five instruments and 60 mounts on the example's routes, which has to take about two
# minutes at most. Then does so again with limits that no mount can keep.
set -e

echo name,stiffness_n_per_mm,damping_percent,rating_kg,travel_mm,price_rand > mounts.csv
for i in $(seq 60); do
  echo "M$i,$((1 + i * i / 40)),$((8 + i * 7 % 13)),$((8 + i * 2)),$((70 - i)),$((50 + i * 37 % 400))"
done >> mounts.csv

x_ray='{"name":"X-ray unit","mass_kg":80,"behind_front_axle_mm":2500,"mounts":6,"shock_limit_g":1.3}'
centrifuge='{"name":"Centrifuge","mass_kg":15,"behind_front_axle_mm":1200,"shock_limit_g":1.5}'
sed "s/\"instruments\": \[/& $x_ray, $centrifuge,/" "$(dirname "$0")/../example/van.json" > van.json

"$PROGRAM" van.json mounts.csv > out
test "$(grep -c ' x M' out)" = 5
test "$(grep -c ' km/h' out)" = 7
grep -q 'Not every combination of mounts was tried' out

sed 's/"shock_limit_g":1.3/"shock_limit_g":0.1/' van.json > fragile.json
code=0
"$PROGRAM" fragile.json mounts.csv > out 2> err || code=$?
test "$code" = 1
test ! -s out
grep -q 'too many combinations of mounts to try them all' err
grep -q 'X-ray unit has no safe speed' err
