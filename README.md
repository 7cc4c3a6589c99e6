# Clinic Van on Gravel

Bounces a van and its instruments over rippled and potholed roads, chooses a rubber mount for each instrument from a catalog, and prints a speed card for each route. It looks for the mounts that allow the quickest safe trips, and takes the cheapest of those.

## Running it
    stet build -o clinic-van
    ./clinic-van example/van.json example/mounts.csv

    MOUNTS, with the worst that they meet at the cards' speeds
    Instrument      Mounts           Price  Shock (g)    Load (kg)   Travel (mm)
    Microscope      4 x Cone 6   R 1680.00  0.74 of 0.8  4.0 of 6    24.0 of 36
    Analyzer        4 x Cone 18  R 2040.00  1.16 of 1.2  13.7 of 18  29.4 of 40
    Vaccine fridge  4 x Cone 40  R 2760.00  1.54 of 2.5  32.0 of 40  30.1 of 42
    Total                        R 6480.00

    SPEED CARD: Mthatha to Mqanduli, 11.10 km in 9 min
    From km  Stretch         Limit  Drive at  Notes
       0.00  Tar road          100  100 km/h
       6.00  Washboard          80   80 km/h  Wheels leave the ground.
       9.50  River crossing     40   40 km/h  Avoid 10-25. Wheels leave the ground.
       9.90  Village            40   40 km/h

    SPEED CARD: Ngqeleni loop, 5.20 km in 6 min
    From km  Stretch        Limit  Drive at  Notes
       0.00  District road     80   80 km/h  Avoid 10-15. Wheels leave the ground.
       4.00  School track      60   60 km/h  Avoid 20. Wheels leave the ground.
       4.90  Washouts          60   15 km/h  Avoid 10. Wheels leave the ground. At 20, Microscope is shaken too hard.

    Simulated in steps of 441 microseconds.

Slower isn't always gentler. "Avoid" lists the slower speeds that would do harm, so reach the card's speed before the stretch begins. The card only considers the equipment, and the driver still has to judge grip and traffic.

The time step is the longest that's allowed. `--step-us 200` asks for a finer one. Every meter of rough road is driven at every speed, so on four cores the example takes about 3 s, five instruments with 60 mounts on its routes about 15 s, and 120 km of corrugations about a minute. Longer routes, larger catalogs and stiffer mounts take longer, and so can explaining why no mount suits.

A combination is one kind of mount for each instrument, each able to stand parked. With 1,000 combinations or fewer, the plan is the best of them all, and there's no plan only if none is safe. With more, it starts from the most promising and changes one instrument's mount at a time, until no such change does better. It may then miss a plan that needs several changes, and if it finds none, it says that there may still be one. A shorter catalog brings the number down.

It exits with 1 if it finds no safe plan, and says which instrument, mount and stretch are in the way, and which mounts the other instruments had. It exits with 2 for a mistake in the input or a time step that's too coarse, and with 3 if the output was lost.

## What to enter
Copy the two files in example/. Each number's unit is in its name, and one that's out of range is reported with its place.

| In the JSON file | |
|-|-|
| `van` | `wheelbase_mm`, `tire_radius_mm`, and the `front` and `rear` axles. `pitch_inertia_kg_m2` is the body's without the instruments, and is estimated if it's left out. |
| An axle | `load_kg` is from a weighbridge, with everything aboard, and `unsprung_kg` is the axle with both wheels. `spring_n_per_mm`, `damper_ns_per_m` and `tire_n_per_mm` are for one side. `bump_mm` and `droop_mm` are a parked wheel's travel up and down to its stops. |
| `instruments` | `name`, `mass_kg`, `behind_front_axle_mm`, `shock_limit_g` (vertical, on top of gravity), and the number of `mounts`, which is 4 if it's left out. |
| `routes` | `name` and `stretches`. |
| A stretch | `name`, `length_m` and the posted `limit_kmh`. It may have `ripples`, with `spacing_mm` from crest to crest and `depth_mm` from crest to trough, and `potholes`, with `count`, `length_mm` and `depth_mm`. |

The CSV file has a row for each kind of mount, with the figures for a single one: `name`, `stiffness_n_per_mm` (the dynamic figure, if the maker gives one), `damping_percent` of critical, `rating_kg` (the most that it may ever carry), `travel_mm` from unloaded to its stop, and `price_rand`. The example's figures are made up.

## How sure it is
**Proved,** of any plan that it makes:
- Each instrument gets one kind of mount from the catalog, which bears its parked weight without resting on a stop.
- Each stretch gets exactly one speed, within its posted limit.
- In the simulated drive of that stretch at that speed, with those mounts installed, the recorded peaks keep every mount within its rating and off its stops, and every instrument within its shock limit.
- The time step fits at least 20 times into a cycle of any mount in the catalog, on its stops, under any instrument. A coarser one is refused.
- The force of the road on a tire is never negative.

**Proved,** of the search, which judges a speed by a drive that stops at the first harm:
- With 1,000 combinations or fewer, none that's safe at any of the speeds that are tried is quicker than the plan, or as quick and cheaper. It's refused only if none is safe.
- However many there are, changing one instrument's mount never gives a quicker safe plan, or a cheaper one that's as quick.

That the cards take the time that the search found is checked on every run.

**Only tested:**
- That the parked sag, the simulation and its peaks are worked out correctly. The simulation is within 0.5% of the textbook formula on small ripples, and within 1% of a separately written model with wheels lifting and mounts on their stops. It hasn't been compared with a real van.
- That a drive which stops at the first harm gives the same verdict as a whole one. Plans for drawn studies are also compared with driving every combination to the end at every speed.
- That with more than 1,000 combinations, the plan is no worse than the best that the screening finds, which NOTES.md describes.
- That a refusal, and a card's notes on other speeds, are true of the van with its mounts installed. Refusals of drawn studies are checked against driving every combination.
- The time step's limits for the van and the road, reading the files, and printing the plan.
