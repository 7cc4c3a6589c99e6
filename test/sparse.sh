#!/bin/sh
# Plans for the longest stretch that's allowed, with three potholes in it and ripples after it. Then
# does so again with potholes that no mount can take. Each has to take seconds, and not hours.
set -e

example=$(dirname "$0")/../example

write_van() {
  sed '/"routes"/,$d' "$example/van.json"
  cat <<END
"routes":[{"name":"Long","stretches":[
  {"name":"Tar","length_m":1000000,"limit_kmh":100,
   "potholes":{"count":3,"length_mm":2500,"depth_mm":$1}},
  {"name":"Washboard","length_m":40,"limit_kmh":60,"ripples":{"spacing_mm":800,"depth_mm":12}}]}]}
END
}

write_van 85 > van.json
timeout 120 "$PROGRAM" van.json "$example/mounts.csv" > out
grep -q 'Tar  *100  *15 km/h  Avoid 9\.' out
grep -q 'Washboard  *60  *60 km/h' out

write_van 160 > van.json
code=0
timeout 120 "$PROGRAM" van.json "$example/mounts.csv" > out 2> err || code=$?
test "$code" = 1
grep -q 'no speed is safe on Long, Tar' err
