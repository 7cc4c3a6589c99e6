#!/bin/sh
# Plans for 10 instruments, 40 mounts and 30 stretches. That's 40^10 combinations, so this only
# finishes if search.stet prunes well. One stretch has the greatest length and limit allowed.
set -e

echo name,stiffness_n_per_mm,damping_percent,rating_kg,travel_mm,price_rand > mounts.csv
for i in $(seq 40); do
  echo "M$i,$((1 + i)),$((8 + i * 7 % 13)),$((12 + i * 3)),$((60 - i)),$((50 + i * 37 % 400))"
done >> mounts.csv

instruments=$(for i in $(seq 10); do
  printf '{"name":"I%d","mass_kg":%d,"behind_front_axle_mm":%d,"shock_limit_g":1.%d}\n' \
    "$i" $((8 + i * 2)) $((1200 + i * 280)) $((i * 3 % 10))
done | paste -sd, -)

stretches=$(for i in $(seq 29); do
  printf '{"name":"S%d","length_m":8,"limit_kmh":80,"ripples":{"spacing_mm":%d,"depth_mm":%d}}\n' \
    "$i" $((500 + i * 70)) $((15 + i * 11 % 50))
done | paste -sd, -)

axle='{"load_kg":1700,"unsprung_kg":150,"spring_n_per_mm":65,"damper_ns_per_m":3500,
  "bump_mm":90,"droop_mm":100,"tire_n_per_mm":350}'
cat > van.json <<END
{"van":{"wheelbase_mm":3665,"tire_radius_mm":355,"front":$axle,"rear":$axle},
 "instruments":[$instruments],
 "routes":[{"name":"Long","stretches":[$stretches,
   {"name":"Highway","length_m":1000000,"limit_kmh":200}]}]}
END

"$PROGRAM" van.json mounts.csv > out
test "$(grep -c ' 4 x M' out)" = 10
test "$(grep -c ' km/h' out)" = 30
grep -q 'Highway  *200  *200 km/h' out
