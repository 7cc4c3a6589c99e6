# Reviews

## 2027-01-09, of 76ed3dd
One bug was found, and it's a slow run. No wrong answer or panic was found.

Below, "the example" is the van and instruments of example/van.json with example/mounts.csv. "On its cones" means that they keep Cone 6, Cone 18 and Cone 40, in that order. Times are on four cores.

### Bug: a long road with few potholes takes minutes
**Input.** The example, with this as its only route:

    { "name": "R", "stretches": [
      { "name": "Tar", "length_m": 40000, "limit_kmh": 100,
        "potholes": { "count": 1, "length_mm": 2500, "depth_mm": 85 } } ] }

**The right answer** is a plan in seconds, since all but 2.5 m of the road is level. The same road takes 0.4 s when it's entered as 19,950 m of smooth road, 100 m with the pothole, and 19,950 m of smooth road. That gives the same mounts, worst figures and notes. README.md gives about a minute for 120 km of solid corrugations, and those took 42 s here.

**What it did.** It printed the right plan after 155 s. Fewer potholes are slower: 30 km took 18 s with 30 of them, and 69 s with 2. The latter took 158 s with these rows added to the catalog, which makes 693 combinations. The same two potholes in 200 m then took 1.1 s.

    Cone 10,2.8,18,10,38,460.00
    Cone 25,6.5,18,25,40,580.00
    Cup 30,17,12,30,18,220.00

### For the owner to decide
README.md or NOTES.md names each of these gaps, so they aren't counted as bugs. Each could still hurt. A figure marked * is from the reviewer's own model.

1. **Potholes are taken to be evenly spaced.** On its cones, the example gets 15 km/h for 300 m with 3 potholes of 2,500 × 85 mm. If the three really lie within 11 m, that speed gives the microscope 1.32 g* against its 0.8. Entered as 11 m, the road has no safe speed. Should README.md say to enter a cluster as a stretch of its own? Only NOTES.md mentions the spacing.
2. **Driving below the card's speed can harm on the next stretch.** On its cones, take 28 m of 1,400 × 55 mm ripples and then 3 m with one pothole of 900 × 80 mm, both posted at 60. The card says 60 for both, and only to avoid 20-24 on the ripples. Taking those at 15 gives the microscope 1.36 g* at the pothole. Should the card itself warn of this? It's all that the driver sees.
3. **Speeding up and braking aren't simulated.** The example's River crossing says "40 km/h. Avoid 9-29", and a van that has to stop there must pass through those speeds. A steady 15 gives the analyzer 3.5 g* against its 1.2. Just above a card's speed is untested too: Washouts says 15, and 17 gives 1.21 g*.
4. **A weight between two loadings can be worse than both.** Take the example with only the three Cones in the catalog, a loading of 1,250 kg front and 1,050 kg rear, and 60 m of 3,400 × 65 mm ripples posted at 20. The card says 20, with the microscope at 0.79 g and 0.78 g. At 1,350 and 1,400 kg it gets 0.88 g*, and listing that loading with the same mounts brings the card down to 15. This happened on 13 of 500 drawn roads.
5. **With worn dampers, the default step can allow a speed that a finer one refuses.** Take the example on its cones, with only the three Cones in the catalog, dampers of 949 and 1,323 Ns/m, and the microscope limited to 0.6 g. On 300 m of 2,300 × 75 mm ripples posted at 80, the card says 70. With `--step-us 100` it says 65, and that 70 shakes the microscope too hard. Against a looser limit, a catalog of one soft mount let the default step find 0.56 g where the fine one finds 0.65, which is a wider miss than README.md's 1.08 for 1.14. Should a plan be confirmed at a finer step?
6. **"No mount suits" doesn't consider a crawl.** On its cones, the example is refused for 100 m with 2 potholes of 2,500 × 160 mm, posted at 20. Posted at 4, it gets a card. Should speeds under 5 km/h be tried before a refusal?

### What was tried
- 600 drawn studies, with kept mounts, loadings, joins and stretches down to 1 m. The 557 plans were driven again in a separately written model at 40 microseconds. No limit was broken, and the printed figures were within 0.4%, apart from rounding.
- 600 more with up to four numbers at extreme values. None panicked. Two were stopped at 20 s, one with instruments of 10 g and one with a pitch inertia of 1 kg m².
- Each field of `keep` missing, null, repeated, out of range or of the wrong type, and odd names. Files that were cut short, doubled, swapped or piped in. Catalogs with a byte order mark, CRLF, semicolons, decimal commas, stray quotes and extra columns. Steps on both sides of the limit.
- 30 studies with over 1,000 combinations, against keeping each mount in turn under one instrument, which tries them all. The partial search never missed the best plan. Moving a join a meter at a time, over eight lengths, changed "Avoid" but not the speeds.
- Up to 14 instruments, 150 mounts and 40 stretches, which took under a minute. With every mount kept, adding a 0.3 kg instrument took the example from 8 s to 42 s, since Bobbin 40 still sets the step.
