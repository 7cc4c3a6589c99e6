# Clinic Van on Gravel

Bounces a van and its instruments over rippled and potholed roads, chooses a rubber mount for each instrument from a catalog, and prints a speed card for each route. It looks for the mounts whose cards are quickest, and takes the cheapest of those.

## Running it
    stet build -o clinic-van
    ./clinic-van example/van.json example/mounts.csv

    MOUNTS, with the worst that they meet at the cards' speeds
    Instrument      Mounts           Price  Shock (g)    Load (kg)   Travel (mm)
    Microscope      4 x Cone 6   R 1680.00  0.74 of 0.8  4.0 of 6    24.0 of 36
    Analyzer        4 x Cone 18  R 2040.00  1.16 of 1.2  13.7 of 18  29.4 of 40
    Vaccine fridge  4 x Cone 40  R 2760.00  1.54 of 2.5  32.0 of 40  30.1 of 42
    Total                        R 6480.00

    SPEED CARD: Mthatha to Mqanduli, 11.10 km in 9 min
    From km  Stretch         Limit  Drive at  Notes
       0.00  Tar road          100  100 km/h
       6.00  Washboard          80   80 km/h  Wheels leave the ground.
       9.50  River crossing     40   40 km/h  Avoid 9-29. Wheels leave the ground.
       9.90  Village            40   40 km/h

    SPEED CARD: Ngqeleni loop, 5.20 km in 6 min
    From km  Stretch        Limit  Drive at  Notes
       0.00  District road     80   80 km/h  Avoid 9-15. Wheels leave the ground.
       4.00  School track      60   60 km/h  Avoid 20-24. Wheels leave the ground.
       4.90  Washouts          60   15 km/h  Avoid 9-10. Wheels leave the ground. At 20, Microscope is shaken too hard.

    Simulated in steps of 441 microseconds.

Slower isn't always gentler. "Avoid" lists each whole speed that isn't safe, from 5 km/h to just under the card's, so don't linger in those. A card's speed is a multiple of 5 km/h or the posted limit, and even 1 km/h more may do harm. The card only considers the equipment, and the driver still has to judge grip and traffic.

A speed is *safe* on a stretch if two drives do no harm. One starts from a settled van. The other is the route in one piece, from its start through that stretch, with the earlier stretches at their card's speeds. Both end with 5 s of level road. In the route's order, each stretch gets its fastest safe speed. The worst figures cover both drives, and the note on wheels goes by the settled one.

In one piece, a stretch begins where the one before ends, with its last ripple completed. The van goes at the lowest speed of the rough stretches that are under it, axle to axle, or of the smooth ones if none is rough. So slow down before a rough stretch, and speed up only once the rear wheels have left it. This rule has its limits:
- The van changes speed at once. Braking and gathering speed aren't simulated, and a real van may pass through speeds to avoid.
- A speed is only known to be safe from a settled van, or after the card's own speeds. Taking one stretch more slowly, even at a speed that isn't listed under "Avoid", changes the bounce that's carried into the next.
- How two bounces add up can turn on less than a meter, and the road is only entered roughly. A route is driven in one direction, so enter the way back as a route of its own.
- No stretch is slowed for a later one's sake. So mounts can be turned down, or given a slow card, where easing off earlier would have done.

The time step is the longest that's allowed. `--step-us 200` asks for a finer one. Every ripple and pothole is driven at every whole speed up to its card's, so on four cores the example takes about 7 s, five instruments with 60 mounts on its routes about 15 s, and 120 km of corrugations about a minute. Level road is passed over once the van has stopped bouncing, so 1,000 km with three potholes takes under a second. More rough road, larger catalogs and stiffer mounts take longer. So can a join that slows most combinations, and explaining why no mount suits.

A van is refused if a damper has under a tenth of its wheel's critical damping, since no step can be trusted for it. That tenth is 0.2 × √((spring + tire, in N/m) × half the axle's unsprung mass), or 949 Ns/m at the front of the example's van and 1,323 at the rear. The rule only keeps out dead dampers. It doesn't look at the body's bounce or the mounts' damping, and a plan isn't confirmed at a finer step. With dampers that only just pass, the longest step has found 1.08 g where a fine one finds 1.14 g, so try a finer one if they're worn and a figure is near its limit.

A combination is one kind of mount for each instrument, each able to stand parked in every loading. With 1,000 combinations or fewer, the plan is the best of them all, and there's no plan only if none is safe. With more, it starts from the most promising and changes one instrument's mount at a time, until no such change does better. It may then miss a quicker or cheaper plan that needs several changes, so the plan says that a better one may exist. If it finds none, it says that there may still be one. A shorter catalog brings the number down.

It exits with 1 if it finds no safe plan, and says which instrument, mount and stretch are in the way, and which mounts the other instruments had. If only a join is in the way, it names the mounts, and the stretch that the road before leaves no safe speed. It exits with 2 for a mistake in the input, dampers that are too weak or a time step that's too coarse, and with 3 if the output was lost.

## Laden or empty
A plan only holds for the weights that were entered. If the van goes out stocked and comes home light, list its `loadings`, as example/loadings.json does:

    "loadings": [
      { "name": "Stocked", "front_load_kg": 1480, "rear_load_kg": 1900,
        "instruments": [{ "name": "Vaccine fridge", "mass_kg": 62 }] },
      { "name": "Empty", "front_load_kg": 1350, "rear_load_kg": 1350, "pitch_inertia_kg_m2": 6200,
        "instruments": [{ "name": "Vaccine fridge", "mass_kg": 40 }] }
    ],

The van as entered is always a loading too, named "As weighed". A route is driven in them all, unless it names some, as Out does with `"loadings": ["As weighed", "Stocked"]`.

    ./clinic-van example/loadings.json example/mounts.csv

    MOUNTS, with the worst that they meet at the cards' speeds
    Instrument      Mounts           Price  Shock (g)    Load (kg)   Travel (mm)
    Microscope      4 x Cone 6   R 1680.00  0.65 of 0.8  3.9 of 6    23.4 of 36
    Analyzer        4 x Cone 18  R 2040.00  1.13 of 1.2  14.9 of 18  31.2 of 40
    Vaccine fridge  4 x Cone 40  R 2760.00  1.71 of 2.5  35.8 of 40  33.7 of 42
    Total                        R 6480.00

    LOADINGS, with the worst that the mounts meet in each
    Loading     Instrument      Shock (g)    Load (kg)   Travel (mm)
    As weighed  Microscope      0.59 of 0.8  3.7 of 6    22.1 of 36
    As weighed  Analyzer        1.03 of 1.2  13.8 of 18  29.0 of 40
    As weighed  Vaccine fridge  1.35 of 2.5  32.3 of 40  30.5 of 42
    Stocked     Microscope      0.55 of 0.8  3.7 of 6    22.1 of 36
    Stocked     Analyzer        0.97 of 1.2  13.8 of 18  29.1 of 40
    Stocked     Vaccine fridge  1.31 of 2.5  35.8 of 40  33.7 of 42
    Empty       Microscope      0.65 of 0.8  3.9 of 6    23.4 of 36
    Empty       Analyzer        1.13 of 1.2  14.9 of 18  31.2 of 40
    Empty       Vaccine fridge  1.71 of 2.5  27.1 of 40  25.6 of 42

    SPEED CARD: Out, 0.60 km in 1 min
    Holds for: As weighed, Stocked
    From km  Stretch    Limit  Drive at  Notes
       0.00  Washboard     80   80 km/h  Wheels leave the ground.
       0.50  Washouts      30   15 km/h  Wheels leave the ground. At 20, Microscope is shaken too hard (As weighed).

    SPEED CARD: Home, 0.60 km in 1 min
    Holds for: As weighed, Stocked, Empty
    From km  Stretch    Limit  Drive at  Notes
       0.00  Washouts      30   10 km/h  Avoid 9. Wheels leave the ground. At 15, Analyzer is shaken too hard (Empty).
       0.10  Washboard     80   80 km/h  Wheels leave the ground.

    Simulated in steps of 441 microseconds.

There's still one set of mounts, and one card for each route. A speed is only safe if both drives do no harm in each of the route's loadings, and the loading never changes along a route. "At 15, …" names the first of them in which that speed isn't safe, and wheels leave the ground if they do in any. The mounts have to stand parked in every loading, and the time step has to suit every one, even if no route uses it.

**Weights between those entered aren't tested.** A half-empty van may resonate at a speed that's safe both stocked and empty, so enter each weight that it's really driven at.

A loading drives as if the van had been entered with its figures, but it sits lower or higher. On each axle, its extra kg × 9.80665 / (2 × `spring_n_per_mm`) comes off `bump_mm` and is added to `droop_mm`. It's refused if that leaves under 1 mm of either. Three loadings take three to four times as long as one.

## If you don't know the pitch inertia
It's estimated if it's left out, and **the speeds may then not be safe for the real van.** On one road the estimate allows 80 km/h where the true figure allows 30. On 46 of 200 drawn roads, the card took the true van more than 1% past a limit. So if any route is driven in a loading whose inertia was estimated, "As weighed" included, the plan says this after its last card:

    The pitch inertia was estimated, so these speeds may not be safe for the real van.

A low and a high guess can be entered as two more loadings, so that the cards hold for both:

    "loadings": [
      { "name": "Low guess", "front_load_kg": 1450, "rear_load_kg": 1750, "pitch_inertia_kg_m2": 6500 },
      { "name": "High guess", "front_load_kg": 1450, "rear_load_kg": 1750, "pitch_inertia_kg_m2": 11000 }
    ],

With 6,500 and 11,000, none of those roads got a harmful card, though figures in between still aren't tested. The warning stays for as long as a route is also driven "As weighed".

## Mounts that are already fitted
Mounts are bought once, and routes keep changing. To get cards for what's already under an instrument, give it `keep`, with the figures for one of those mounts. example/kept.json asks for the Ngqeleni loop alone, with the fridge still on its cones:

    { "name": "Vaccine fridge", "mass_kg": 55, "behind_front_axle_mm": 4000, "shock_limit_g": 2.5,
      "keep": { "name": "Cone 40", "stiffness_n_per_mm": 10, "damping_percent": 18,
                "rating_kg": 40, "travel_mm": 42 } }

    ./clinic-van example/kept.json example/mounts.csv

    MOUNTS, with the worst that they meet at the cards' speeds
    Instrument      Mounts                  Price  Shock (g)    Load (kg)   Travel (mm)
    Microscope      4 x Cone 6          R 1680.00  0.74 of 0.8  4.0 of 6    24.0 of 36
    Analyzer        4 x Cone 18         R 2040.00  1.16 of 1.2  13.7 of 18  29.4 of 40
    Vaccine fridge  4 x Cone 40 (kept)     R 0.00  1.54 of 2.5  31.3 of 40  29.4 of 42
    Total                               R 3720.00

Its card follows as usual. The instrument stays on those mounts, even if the catalog has quicker ones, and they count as one choice toward the 1,000 combinations. They cost nothing, so the total is what's left to buy. They needn't be sold any more, and their own figures are used even if the catalog has the same name.

If kept mounts won't do, parked or on the road, there's no plan. Where another instrument would get "No mount suits", the refusal says:

    The kept mounts don't suit Vaccine fridge. Take out its keep to try the catalog.

The catalog is needed even if every instrument keeps its mounts, and the time step has to suit both it and the kept mounts.

## What to enter
Copy van.json and mounts.csv from example/. Each number's unit is in its name, and one that's out of range is reported with its place.

| In the JSON file | |
|-|-|
| `van` | `wheelbase_mm`, `tire_radius_mm`, and the `front` and `rear` axles. `pitch_inertia_kg_m2` is the body's without the instruments, and is estimated if it's left out. |
| An axle | `load_kg` is from a weighbridge, with everything aboard, and `unsprung_kg` is the axle with both wheels. `spring_n_per_mm`, `damper_ns_per_m` and `tire_n_per_mm` are for one side. `bump_mm` and `droop_mm` are a parked wheel's travel up and down to its stops. |
| `instruments` | `name`, `mass_kg`, `behind_front_axle_mm`, `shock_limit_g` (vertical, on top of gravity), and the number of `mounts`, which is 4 if it's left out. It may have `keep`. |
| `keep` | `name`, `stiffness_n_per_mm`, `damping_percent`, `rating_kg` and `travel_mm`, as in the catalog. All five are needed, and there's no price. |
| `loadings` | These may be left out. Each has `name`, `front_load_kg` and `rear_load_kg`, with everything aboard. It may have its own `pitch_inertia_kg_m2`, and `instruments`, with the `name` and `mass_kg` of those whose mass changes. |
| `routes` | `name` and `stretches`. It may have `loadings`, the names of those that it's driven in. |
| A stretch | `name`, `length_m` and the posted `limit_kmh`. It may have `ripples`, with `spacing_mm` from crest to crest and `depth_mm` from crest to trough, and `potholes`, with `count`, `length_mm` and `depth_mm`. |

The CSV file has a row for each kind of mount, with the figures for a single one: `name`, `stiffness_n_per_mm` (the dynamic figure, if the maker gives one), `damping_percent` of critical, `rating_kg` (the most that it may ever carry), `travel_mm` from unloaded to its stop, and `price_rand`. Each of those has to be there just once, and any other columns are ignored. The example's figures are made up.

## How sure it is
The proofs are about the simulated van, at its time steps. That the simulation is right is only tested, and it hasn't been compared with a real van.

A drive is *harmless* if, at every time step, every mount is within its rating and off its stops, and every instrument is within its shock limit. A speed is *safe* if it's harmless in each of the route's loadings, both from a settled van and after following the card that far. The speeds that are *tried* for a card are the multiples of 5 km/h under the posted limit, and the limit itself. So a road can be refused even though a crawl at 3 km/h would do.

**Proved,** of any plan:
- Each instrument gets one kind of mount, which bears its parked weight without resting on a stop, in every loading.
- An instrument with `keep` gets just those mounts, with their own figures and at no cost. Any other gets its mounts from the catalog.
- Each stretch gets exactly one speed, within its posted limit. It's safe with the plan's mounts installed, and no faster speed that's tried is.
- The speeds to avoid are all the whole ones that aren't safe, from 5 km/h to just under the card's, and no others.
- The road never pulls a tire down.

**Proved,** of the choice of mounts. Combinations are compared by their cards, on which each stretch in turn gets its fastest safe speed. One is *better* if its cards are quicker, or if they're as quick and it's cheaper.
- With 1,000 combinations or fewer, none is better than the plan. There's no plan only if every combination leaves some stretch without a speed.
- However many there are, changing one instrument's mount never gives a better plan.

**Proved,** of a printed plan:
- It's the plan that was made, at the time step that you asked for, if you did.
- The table of mounts has one row for each instrument, with the plan's mount, followed by "(kept)" if it's kept. Its shock, load and travel are the greatest at any time step of the drives at the cards' speeds.
- For each loading that it lists, the table of loadings has one row for each instrument, with its greatest figures in that loading.
- It says that a better plan may exist whenever one does. It never says so with 1,000 combinations or fewer.
- It says that the pitch inertia was estimated just if some route is driven in a loading for which the file gives none, either of its own or for the van.
- Each route's card is under that route's name, and has one row for each stretch, with the plan's speed. "Avoid" shows just the speeds to avoid, and is left out if there are none.

**Proved,** of "No mount suits" in a refusal. It's never said of an instrument with `keep`. That gets "The kept mounts don't suit" by the same rules, for which only its own mounts count.
- If some instruments have no mount that bears them parked in every loading, it's said of just those.
- Otherwise it's only said once all the combinations have been tried. It's then said of just the instruments that can't get through with any of them: some stretch harms that instrument or its mounts at every speed that's tried, from a settled van, in at least one of the route's loadings.

**Proved,** of the time step. A plan's step fits at least 20 times into each of these, in every loading, and a coarser one is refused:
- One bounce of an instrument against its mounts' stops, on a floor that's held still. That goes for every mount in the catalog under every instrument, and for a kept mount under its own.
- The time to cross any ripple or pothole at its posted limit.
- An estimate of the van's quickest bounce, from adding up its springs or its dampers, with any choice of mounts.

**Only tested:**
- The simulation: the shape of the ripples and potholes, where the van is on them, the parked sag, the forces and motion, and that a drive lasts until 5 s after the rough road. On the tests' vans, which have sound dampers, it's within 0.5% of the textbook formula on small ripples, and within 1% of a separately written model with wheels lifting and mounts on their stops.
- Passing over the level road between potholes: when the van has come to rest, and where it meets the next bump. On random routes, the figures are within 0.00001 of those from taking every time step.
- What a loading changes: the axle loads, the inertia, the instruments' masses, and the bump and droop. So too which loadings a route is driven in, and which the table of loadings lists.
- What happens where two stretches join: where the next begins, which speed the van takes, that its bounce is carried over, and when it has settled again. On random routes, a mount's travel is within 1% of the separate model's.
- That the estimate of the van's quickest bounce is short enough, and doesn't refuse a step needlessly. An instrument and the floor can bounce against each other more quickly than either alone, and that gets at least 14 steps.
- That the step which the program picks is the longest that's allowed.
- That with more than 1,000 combinations, the plan is no worse than the best that a first screening of the catalog finds. NOTES.md describes it.
- The rest of a refusal: whether it blames a join, and the mounts, stretches, speeds, figures and loadings that it gives.
- The rest of a printed plan: lining up the tables under their headings, how many digits a figure gets, the total price, the distances, the minutes, the limit after each "of", the "Holds for" line, and the notes on lifting wheels and on the next speed up.
- Which dampers are refused, and the least figure that's named.
- Reading the files, matching the names in them, refusing a loading, getting a refusal's lines to the terminal, and the exit codes.

**Checked on every run:** that each number in the files is within its range, and that rounding leaves each printed shock, load and travel on the same side of its limit.
