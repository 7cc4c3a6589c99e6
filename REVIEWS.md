# Reviews

## 2027-01-09, of 76ed3dd
One bug was found, and it's a slow run. No wrong answer or panic was found.

Below, "the example" is the van and instruments of example/van.json with example/mounts.csv. "On its cones" means that they keep Cone 6, Cone 18 and Cone 40, in that order. Times are on four cores.

### Bug: a long road with few potholes takes minutes
**Input.** The example, with this as its only route:

    { "name": "R", "stretches": [
      { "name": "Tar", "length_m": 40000, "limit_kmh": 100,
        "potholes": { "count": 1, "length_mm": 2500, "depth_mm": 85 } } ] }

**The right answer** is a plan in seconds, since all but 2.5 m of the road is level. The same road takes 0.4 s when it's entered as 19,950 m of smooth road, 100 m with the pothole, and 19,950 m of smooth road. That gives the same mounts, worst figures and notes. README.md gives about a minute for 120 km of solid corrugations, and those took 42 s here.

**What it did.** It printed the right plan after 155 s. Fewer potholes are slower: 30 km took 18 s with 30 of them, and 69 s with 2. The latter took 158 s with these rows added to the catalog, which makes 693 combinations. The same two potholes in 200 m then took 1.1 s.

    Cone 10,2.8,18,10,38,460.00
    Cone 25,6.5,18,25,40,580.00
    Cup 30,17,12,30,18,220.00

### For the owner to decide
README.md or NOTES.md names each of these gaps, so they aren't counted as bugs. Each could still hurt. A figure marked * is from the reviewer's own model.

1. **Potholes are taken to be evenly spaced.** On its cones, the example gets 15 km/h for 300 m with 3 potholes of 2,500 × 85 mm. If the three really lie within 11 m, that speed gives the microscope 1.32 g* against its 0.8. Entered as 11 m, the road has no safe speed. Should README.md say to enter a cluster as a stretch of its own? Only NOTES.md mentions the spacing.
2. **Driving below the card's speed can harm on the next stretch.** On its cones, take 28 m of 1,400 × 55 mm ripples and then 3 m with one pothole of 900 × 80 mm, both posted at 60. The card says 60 for both, and only to avoid 20-24 on the ripples. Taking those at 15 gives the microscope 1.36 g* at the pothole. Should the card itself warn of this? It's all that the driver sees.
3. **Speeding up and braking aren't simulated.** The example's River crossing says "40 km/h. Avoid 9-29", and a van that has to stop there must pass through those speeds. A steady 15 gives the analyzer 3.5 g* against its 1.2. Just above a card's speed is untested too: Washouts says 15, and 17 gives 1.21 g*.
4. **A weight between two loadings can be worse than both.** Take the example with only the three Cones in the catalog, a loading of 1,250 kg front and 1,050 kg rear, and 60 m of 3,400 × 65 mm ripples posted at 20. The card says 20, with the microscope at 0.79 g and 0.78 g. At 1,350 and 1,400 kg it gets 0.88 g*, and listing that loading with the same mounts brings the card down to 15. This happened on 13 of 500 drawn roads.
5. **With worn dampers, the default step can allow a speed that a finer one refuses.** Take the example on its cones, with only the three Cones in the catalog, dampers of 949 and 1,323 Ns/m, and the microscope limited to 0.6 g. On 300 m of 2,300 × 75 mm ripples posted at 80, the card says 70. With `--step-us 100` it says 65, and that 70 shakes the microscope too hard. Against a looser limit, a catalog of one soft mount let the default step find 0.56 g where the fine one finds 0.65, which is a wider miss than README.md's 1.08 for 1.14. Should a plan be confirmed at a finer step?
6. **"No mount suits" doesn't consider a crawl.** On its cones, the example is refused for 100 m with 2 potholes of 2,500 × 160 mm, posted at 20. Posted at 4, it gets a card. Should speeds under 5 km/h be tried before a refusal?

### What was tried
- 600 drawn studies, with kept mounts, loadings, joins and stretches down to 1 m. The 557 plans were driven again in a separately written model at 40 microseconds. No limit was broken, and the printed figures were within 0.4%, apart from rounding.
- 600 more with up to four numbers at extreme values. None panicked. Two were stopped at 20 s, one with instruments of 10 g and one with a pitch inertia of 1 kg m².
- Each field of `keep` missing, null, repeated, out of range or of the wrong type, and odd names. Files that were cut short, doubled, swapped or piped in. Catalogs with a byte order mark, CRLF, semicolons, decimal commas, stray quotes and extra columns. Steps on both sides of the limit.
- 30 studies with over 1,000 combinations, against keeping each mount in turn under one instrument, which tries them all. The partial search never missed the best plan. Moving a join a meter at a time, over eight lengths, changed "Avoid" but not the speeds.
- Up to 14 instruments, 150 mounts and 40 stretches, which took under a minute. With every mount kept, adding a 0.3 kg instrument took the example from 8 s to 42 s, since Bobbin 40 still sets the step.

## 2027-01-09, second review, of 191bdcb
The code is the same as in the review above, so its bug stands. This one looked at refusals, at the cards' notes, and at the gaps that it left. Two more bugs were found: a slow refusal, and a catalog that's wrongly turned down. No unsafe card, wrong figure or panic was found.

"The example", "on its cones" and * mean what they do above, though the model is a new one. Ripples are spacing × depth, and potholes are length × depth.

### Bug 1: refusing an instrument that's too heavy when parked takes minutes on a long road
**Input.** The five instruments and 60 mounts of test/catalog.sh, with the X-ray unit's `mass_kg` mistyped as 800 for 80, and this as the only route:

    { "name": "R", "stretches": [
      { "name": "Washboard", "length_m": 120000, "limit_kmh": 80,
        "ripples": { "spacing_mm": 700, "depth_mm": 30 } } ] }

**The right answer** is "No mount suits X-ray unit", at once. No mount bears it parked, and NOTES.md says that there's then no van to drive, so the road has no part in the answer. With `length_m` at 10, the same refusal takes 0.04 s.

**What it did.** It printed that refusal after 103 s, and after 108 s in another run.

Kept mounts do the same, even with the example's small catalog. Take example/loadings.json with that route, and let the fridge keep the ticket's Old pad with a `rating_kg` of 15. It takes 63 s to say that it "overloads its mounts even when parked (Stocked)".

### Bug 2, minor: two extra columns with one heading get the catalog refused
**Input.** The example, with `,notes,notes` added to the first line of example/mounts.csv and `,a,b` to every other line. A supplier's sheet could well repeat a heading such as "notes" or "unit".

**The right answer** is the example's plan. NOTES.md says that an extra column in the catalog is ignored, and no figure is in doubt. One extra column is ignored, and so are two with blank headings.

**What it did.** It exited with 2, saying "two columns have the same name, on line 1", and didn't say which.

### For the owner to decide
README.md or NOTES.md names the first five of these gaps, so they aren't counted as bugs. Each could still hurt.

1. **A few more mounts in the catalog can give a far slower plan, or none.** These five rows take the example from 240 combinations to 1,287, so they're no longer all tried:

       Cone 10,2.8,18,10,38,460.00
       Cone 25,6.5,18,25,40,580.00
       Cup 30,17,12,30,18,220.00
       Cone 60,15,18,60,42,790.00
       Cup 70,40,12,70,18,310.00

   - On 2 km with 200 potholes of 2,000 × 70 mm, posted at 80, the card falls from 80 km/h to 15, on other mounts. The three Cones that allow 80 are still in the catalog. With a sixth row, the plan got slower or dearer on 14 of 200 drawn roads.
   - Set the shock limits to 0.5, 0.7 and 2.4 g. Take 10 m of 1,900 × 55 mm ripples posted at 30, and then 50 m with one pothole of 2,100 × 75 mm posted at 40. The example's catalog gives a plan, and the longer one is refused. That happened on 2 of 400.

   The output does warn that not everything was tried. But three instruments and 13 mounts is a small study, and these runs took under 2 s. Should more combinations be tried when that's cheap, or on request?
2. **A join can slow a whole long stretch to a crawl.** On its cones, take 50 m with 7 potholes of 1,600 × 60 mm posted at 30, and then 3.5 km of 1,000 × 40 mm ripples posted at 80. The card says 15 and then 10, which takes 22 min. Posting the potholes at 10 gives 10 and then 80, in 3 min. With 10 m of level road between them, it's 15 and then 80. The card only says "At 15, Microscope is shaken too hard", as if the ripples were to blame. Should it say when the road before is the cause, as a refusal does?
3. **A meter at a join can make a card unsafe.** On its cones, take 20 m with 4 potholes of 1,100 × 75 mm posted at 80, and then 10 m with 2 of 1,800 × 90 mm posted at 60. The card says 80 and then 10. If the first stretch is really 21 m, those speeds give the microscope 1.03 g* against its 0.8, and entering 21 brings the 10 down to 5. Nobody will measure potholes that closely. Should a card have to hold for a join that's a little off?
4. **A card can do harm on the way back, and doesn't say that it's one-way.** On its cones, take 20 m with 3 potholes of 1,700 × 70 mm posted at 80, and then 50 m of 2,100 × 55 mm ripples posted at 60. The card says 80 and 10. Driving home at those speeds gives the microscope 1.02 g*, and the way back's own card has 15 for the potholes. README.md warns of this, but the driver only sees the card.
5. **An estimated pitch inertia can allow an unsafe speed, and the plan doesn't say that it was estimated.** On its cones, take 50 m with 4 potholes of 2,200 × 65 mm, posted at 80. The card says 30. With `pitch_inertia_kg_m2` left out it says 80, where the van with its true 7,800 gives the analyzer 1.33 g* against its 1.2. Few fleet managers will know that figure.
6. **A refusal doesn't tell apart stretches that share a name.** A route may be Gravel, Tar, Gravel, and the refusal then says "no speed is safe on R, Gravel". Should it give the "From km", as a card does?

### What was tried
- 1,500 drawn studies with loadings, kept mounts and joins, against a separately written model. For the 674 plans, that compared each speed, "Avoid", the notes on wheels and the next speed, "Holds for", the table of loadings and the total. For the 826 refusals, it compared each line's stretch, speeds, harm, figure and loading. Only 9 of those blamed a join, and 4 were for want of a shared speed. The words all agreed, and the figures were within 0.6% and rounding. One note on wheels needed a finer step in the model before it did.
- 300 studies without `keep`, against the program as it was before the ticket. The output was the same each time. The 32 given cases get their exit codes and standard output.
- The longest step that a soft catalog allows against 150 microseconds, with sound dampers, on 160 roads of up to 1 km. No card's speed changed, and one "Avoid" differed by one speed.
- Speeds halfway between two that a card doesn't say to avoid, from 5 to 25 km/h, on 500 drawn roads. None broke a limit by 10% or more.
- Catalogs as spreadsheets save them, with blank rows and columns, notes over two lines, thousands marks and long decimals. JSON with a byte order mark or in UTF-16, names that look alike or are in other scripts, odd flags, and a full or closed output. A catalog that's cut inside its last price is read with the shortened price, which nothing in the file could reveal.
- Large studies. 200 stretches took 35 s, and five instruments with 250 and 500 mounts took 39 s and 76 s. With 1,000 it was stopped at 100 s. Many instruments are slow even on half a kilometer of 30 stretches: with 100 mounts, 15 took 118 s and 20 took 169 s.
