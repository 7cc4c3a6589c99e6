# Clinic Van on Gravel

A mobile clinic's instruments get shaken out of adjustment on gravel roads. This command helps its fleet manager to decide which rubber mounts to buy, and how fast to drive. It simulates the van on each route, chooses a mount for each instrument from a catalog, and prints a speed card for the driver. It looks for the mounts whose cards are quickest, and takes the cheapest of those.

## Running it
Build the command, and give it a JSON file that describes the van and its routes, and a CSV file of mounts.

    stet build -o clinic-van
    ./clinic-van example/van.json example/mounts.csv

After about 7 seconds, it prints this plan:

    MOUNTS, with the worst that they meet at the cards' speeds
    Instrument      Mounts           Price  Shock (g)    Load (kg)   Travel (mm)
    Microscope      4 x Cone 6   R 1680.00  0.74 of 0.8  4.0 of 6    24.0 of 36
    Analyzer        4 x Cone 18  R 2040.00  1.16 of 1.2  13.7 of 18  29.4 of 40
    Vaccine fridge  4 x Cone 40  R 2760.00  1.54 of 2.5  32.0 of 40  30.1 of 42
    Total                        R 6480.00

    SPEED CARD: Mthatha to Mqanduli, 11.10 km in 9 min
    From km  Stretch         Limit  Drive at  Notes
       0.00  Tar road          100  100 km/h
       6.00  Washboard          80   80 km/h  Wheels leave the ground.
       9.50  River crossing     40   40 km/h  Avoid 9-29. Wheels leave the ground.
       9.90  Village            40   40 km/h

    SPEED CARD: Ngqeleni loop, 5.20 km in 6 min
    From km  Stretch        Limit  Drive at  Notes
       0.00  District road     80   80 km/h  Avoid 9-15. Wheels leave the ground.
       4.00  School track      60   60 km/h  Avoid 20-24. Wheels leave the ground.
       4.90  Washouts          60   15 km/h  Avoid 9-10. Wheels leave the ground. At 20, Microscope is shaken too hard.

    Simulated in steps of 441 microseconds.

Each stretch in turn gets its fastest safe speed, out of the multiples of 5 km/h under the posted limit and the limit itself. Slower isn't always gentler, so "Avoid" lists the whole speeds from 5 km/h to just under the card's that aren't safe. The driver should slow down before a rough stretch, and speed up only once the rear wheels have left it.

A speed is *safe* if no mount goes over its rating or touches its stop, and no instrument goes over its shock limit. That has to hold both for a van that starts the stretch settled, and for one that has followed the card that far and is still bouncing.

The simulation takes the longest time step that's allowed, and `--step-us 200` asks for a finer one. If there's no safe plan, the command says which instruments, mounts and stretches are in the way, and exits with 1. It exits with 2 for a mistake in the input, dampers that are too weak or a step that's too coarse, and with 3 if the output was lost.

## What to enter
Copy van.json and mounts.csv from example/, and replace their figures, which are made up. Each number's unit is in its name, and one that's out of range is reported with its place.

| In the JSON file | |
|-|-|
| `van` | `wheelbase_mm`, `tire_radius_mm`, and the `front` and `rear` axles. `pitch_inertia_kg_m2` is the body's without the instruments, and is estimated if it's left out. |
| An axle | `load_kg` is from a weighbridge, with everything aboard, and `unsprung_kg` is the axle with both wheels. `spring_n_per_mm`, `damper_ns_per_m` and `tire_n_per_mm` are for one side. `bump_mm` and `droop_mm` are a parked wheel's travel up and down to its stops. |
| `instruments` | `name`, `mass_kg`, `behind_front_axle_mm`, `shock_limit_g` (vertical, on top of gravity), and the number of `mounts`, which is 4 if it's left out. It may have `keep`. |
| `keep` | `name`, `stiffness_n_per_mm`, `damping_percent`, `rating_kg` and `travel_mm`, as in the catalog. All five are needed, and there's no price. |
| `loadings` | These may be left out. Each has `name`, `front_load_kg` and `rear_load_kg`, with everything aboard. It may have its own `pitch_inertia_kg_m2`, and `instruments`, with the `name` and `mass_kg` of those whose mass changes. |
| `routes` | `name` and `stretches`. It may have `loadings`, the names of those that it's driven in. |
| A stretch | `name`, `length_m` and the posted `limit_kmh`. It may have `ripples`, with `spacing_mm` from crest to crest and `depth_mm` from crest to trough, and `potholes`, with `count`, `length_mm` and `depth_mm`. |

The CSV file has a row for each kind of mount, with the figures for a single one: `name`, `stiffness_n_per_mm` (the dynamic figure, if the maker gives one), `damping_percent` of critical, `rating_kg` (the most that it may ever carry, even on a bump), `travel_mm` from unloaded to its stop, and `price_rand`. Any other columns are ignored.

**If the van goes out stocked and comes home light,** list its `loadings`, as example/loadings.json does. The van as entered is always a loading too, named "As weighed". A route is driven in them all unless it names some, and its card's speeds are safe in each. There's still one set of mounts, and the plan adds a table of their worst figures in each loading, as example/loadings.txt shows.

**If an instrument already has mounts,** give it `keep`, as example/kept.json does. It stays on them even if the catalog has quicker ones. They cost nothing, so the total in example/kept.txt is what's left to buy. If they won't do, there's no plan, and you can take `keep` out to try the catalog.

## Limits
**The model**
- It hasn't been compared with a real van. The card only considers the equipment, so the driver still has to judge grip and traffic.
- Potholes are taken to be evenly spaced, so enter a cluster as a stretch of its own. Do the same for a lone pothole, since a stretch gets one speed: 40 km of tar with one pothole took 160 min at 15 km/h.
- A plan only holds for the weights that were entered, and a loading never changes along a route. A half-empty van may resonate at a speed that's safe both stocked and empty, so enter each weight that it's really driven at.
- **If the pitch inertia is left out, the speeds may not be safe for the real van,** and the plan says so. On one road the estimate allows 80 km/h where the true figure allows 30, and on 46 of 200 drawn roads the card took the true van more than 1% past a limit. Entering guesses of 6,500 and 11,000 kg m² as two more loadings left none of those roads a harmful card, though figures in between aren't simulated. The warning stays for as long as a route is also driven "As weighed".

**The speeds**
- Even 1 km/h more than the card's speed may do harm.
- A road can be refused even though a crawl at 3 km/h would do.
- The van changes speed at once. Braking and gathering speed aren't simulated, and a real van may pass through speeds to avoid.

**Where two stretches join**
- Taking a stretch more slowly than the card says, even at a speed that isn't under "Avoid", changes the bounce that's carried into the next. The card may not hold then.
- How two bounces add up can turn on less than a meter, and a road is only entered roughly. A card is for one direction, so enter the way back as a route of its own.
- No stretch is slowed for a later one's sake. So mounts can be turned down, or given a slow card, where easing off earlier would have done.
- A join can slow the whole of a long stretch, and the card doesn't say that the road before is why.

**Worn dampers**
- A van is refused if a damper has under a tenth of its wheel's critical damping, which is 949 Ns/m at the front of the example's van. That only keeps out dead dampers, and doesn't look at the body's bounce or the mounts' damping.
- A plan isn't confirmed at a finer step. With dampers that only just pass, the longest step has found 0.56 g where a fine one finds 0.65 g, so try a finer one if they're worn.
- With worn dampers on very deep ripples, rounding alone can move a figure by 2%. A plan doesn't warn of that.

**Large studies**
- A *combination* is one kind of mount for each instrument. Beyond 1,000 combinations that can stand parked, the command starts from the most promising and changes one mount at a time. It says so, since it may miss a plan that needs several changes. A longer catalog can then give a slower plan than a shorter one, or none.
- On four cores, five instruments with 60 mounts take about 15 s on the example's routes, and 120 km of corrugations take about a minute. Level road costs next to nothing, so 1,000 km with three potholes take under a second. Three loadings take three to four times as long as one. Larger catalogs and stiffer mounts take longer, and so can a join that slows most combinations, or explaining why no mount suits.

## What's proved and what's only tested
The proofs are about the simulated van, at each of its time steps. That the simulation is right is only tested.

**These are proved of every plan:**
- Each instrument gets one kind of mount, which bears it parked in every loading. One with `keep` gets just those mounts, with their own figures and at no cost, and any other gets them from the catalog.
- Each stretch gets exactly one speed, within its posted limit. It's safe with the plan's mounts installed, in each of the route's loadings, and no faster speed that a card could show is. The speeds to avoid are all the whole ones from 5 km/h to just under the card's that aren't safe, and no others.
- With 1,000 combinations or fewer, none has quicker cards than the plan's, or is as quick and cheaper, and there's no plan only if every one leaves some stretch without a speed. With any number, changing one instrument's mount never does better.
- The road never pulls a tire down.
- In every loading, the time step fits at least 20 times into one bounce of an instrument against the stops of its kept mounts or of any in the catalog. It does so too into the time to cross any ripple or pothole at its posted limit, and into an estimate of the van's quickest bounce. A coarser step is refused.

**These are proved of what's printed:**
- It's the plan that was made, at the time step that you asked for, if you did. Each instrument has one row with its mount, marked "(kept)" if it is, and each stretch has one on its route's card, with its speed and those to avoid.
- Each shock, load and travel is the greatest at the cards' speeds, overall or in the loading that's named.
- It says that a better plan may exist whenever one does, and never with 1,000 combinations or fewer.
- It says that the pitch inertia was estimated just if some route is driven in a loading for which the file gives none.
- If some instruments have no mount that bears them parked, a refusal says "No mount suits" of just those. Otherwise it only says so once every combination has been tried, of just the instruments that each combination leaves without a harmless speed on some stretch, even from a settled van. An instrument with `keep` gets "The kept mounts don't suit" instead.

**These are only tested:**
- The simulation, from the shape of the road to the forces and how long a drive lasts, is compared with other answers. With sound dampers, it's within 0.5% of the textbook formula on small ripples, and within 1% of a separately written model with wheels lifting and mounts on their stops.
- Tests check what happens at a join: where the next stretch begins, which speed the van takes, and what bounce is carried over. On random routes, a mount's travel is within 1% of the separate model's.
- Skipping level road once the van is still gives figures within 0.00001 of taking every step, on random routes.
- Tests check what a loading changes, which loadings a route is driven in, and which the plan lists.
- Tests check that the step which the command picks is the longest allowed, and that the estimate of the van's quickest bounce is short enough without refusing a step needlessly. An instrument and the floor can bounce against each other more quickly than either alone, and that gets at least 14 steps.
- Beyond 1,000 combinations, tests check that the plan is no worse than the best that a first screening of the catalog finds.
- Tests check the rest of a plan's text: its layout, digits, total price, distances, minutes, the limit after each "of", "Holds for" and the other notes. They also check the rest of a refusal, including whether it blames a join.
- Tests check how the files are read, how names are matched, which loadings and dampers are refused, that a refusal reaches the terminal, and the exit codes.

Every run checks that each number in the files is within its range, and that rounding leaves each printed shock, load and travel on the same side of its limit.

## For a programmer
NOTES.md has the rules that must always hold, and the finer ones that aren't here. The modules are in src/. `main` reads a `study` and a `catalog`, has `timestep` choose the step, and calls `plan`. Then `report` words the plan, or `obstacles` explains why there's none.

These modules choose the mounts and the speeds. A *fit* is an instrument on one kind of mount.

| Module | What it does |
|-|-|
| `combinations` | It lists the ways to give each instrument a fit. |
| `survey` | It drives each stretch by itself at every speed that a card could show. |
| `screening` | It surveys the whole catalog at once, roughly, to say what's worth trying first. |
| `search` | It picks the screening's most promising combination, by branch and bound. It drives nothing, and only `screening` calls it. |
| `tryout` | It installs combinations, and keeps the best. This is what decides a plan's mounts. |
| `pace` | It times one combination for a tryout, in as few drives as it can. |
| `journey` | It defines a safe speed, and the speed that each stretch gets when a route is driven in one piece. |
| `card` | It works out the winner's cards by that definition, with the speeds to avoid. |

They all rest on `drive`, which takes the van over one stretch at one speed and returns a `run`. A `convoy` does that in each of a route's loadings. The physics is in `road`, `course`, `chassis`, `riders` and `motion`, and most lemmas are in src/proofs/.

A module's tests are beside it, those in src/command/ run the whole command, and the scripts in test/ run the built program. reference.tests and exhaustive.tests are slow models to compare with, so keep them and the spec functions apart from the code that they check. To check everything, run `stet prove --thorough` and then `stet test --thorough --scripts`.
