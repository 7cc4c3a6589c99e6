# Notes

## Open questions about the spec
- Should a plan warn when its figures turn on rounding? Worn dampers on 400 m of ripples 160 mm deep can bounce so erratically that a picometer at the start moves a worst figure by 2%. Leaving out the level road between potholes changes the van by up to that much, so such ripples after a long road with few potholes needn't get the very figures that taking every step gives. No warning is printed.

## Rules that must always hold
1. No chosen mount carries more than its load rating at a card's speed, in any of that route's loadings.
2. No chosen mount bottoms out at a card's speed, in any of that route's loadings.
3. No instrument is shaken past its shock limit at a card's speed, in any of that route's loadings.
4. Each stretch of road gets exactly one speed, within its posted limit.
5. A time step too coarse for the stiffest mount, kept or in the catalog, is refused, in any loading, even one that no route uses.
6. With 1,000 combinations of mounts or fewer, none has cards that are quicker than the plan's, or as quick and cheaper, and there's no plan only if none is safe.
7. With more combinations, changing one instrument's mount never gives a quicker safe plan, or a cheaper one that's as quick. A plan that may not be the best of all says so.
8. Every figure that's printed, in a plan or a refusal, comes from the van with its mounts installed. A refusal says which mounts those were.
9. The road only pushes on a tire, and never pulls it down.
10. Rules 1 to 3 hold at every time step, both of a stretch from a settled van and of a whole route that's driven by its card. Stopping a drive early never changes its verdict.
11. "Avoid" lists every unsafe whole speed from 5 km/h to just under the card's, and no other. A speed is unsafe if it is in any of the route's loadings.
12. The printed mounts, speeds and worst figures are the plan's.
13. A van is refused if a damper has under a tenth of its wheel's critical damping.
14. No chosen mount is overloaded or on its stop when parked, in any loading, even one that no route uses.
15. An instrument with `keep` is never given any other mounts. They have their own figures, cost nothing, and count as chosen in the rules above.
16. An instrument without `keep` is only given mounts from the catalog.
17. A plan says that the pitch inertia was estimated exactly when one of its cards rests on an estimate.
18. "No mount suits" is never said of an instrument with `keep`.

## Other rules that a user would notice
- The speeds that are tried for a card are the multiples of 5 km/h under the posted limit, and the limit itself. A refusal's speeds are among those too, so its "needs 5-15 km/h" says nothing of 7.
- A load rating is against the peak load on the road, and a "tested route" is one that's driven at its card's speeds.
- If a stretch has no safe speed, no card is printed at all. A wheel may leave the ground at a card's speed, and the card says so.
- One set of mounts serves all the routes, and each route's time counts once, however many loadings it has. An instrument's mounts are all of one kind and share its load equally.
- A combination of mounts is judged only by how the van drives with those mounts installed. A tie in both time and price may go either way, but the same input always gives the same plan.
- Any number of combinations are all tried if just one instrument has a choice of mounts.
- Otherwise, with more than 1,000 combinations, the search starts from the best that a screening of the catalog finds, and the plan is never worse than that one's cards. The screening leaves out the joins, and the instruments' push on the floor. If it finds nothing, or nothing within one change of its best is safe, the search starts from the mounts that came nearest. Such a plan always says that not every combination was tried.
- A refusal says that no mount suits an instrument only if none bears it parked in every loading, or if every combination leaves it a stretch with no speed that's harmless from a settled van in all the route's loadings, however the other instruments fare. Its figures are with the others on the mounts that came nearest to being safe. The "gentlest" speed is the one whose worst shock among those loadings is least.
- With a list of loadings, a refusal's harm and figure are those of the first loading in which that instrument comes to harm, parked or at the gentlest speed, and it's named in parentheses. A later one may fare worse. Lines that give speeds, or blame the road before, go by all the route's loadings together and name none.
- A refusal blames the road before if some combination that was tried has a harmless speed on every stretch by itself. It shows one such combination, and the first stretch of each route that's left no speed.
- An instrument with `keep` has no other mount to try. So where a refusal would say that no mount suits it, it says that the kept mounts don't, and lists just those. It doesn't look at whether one in the catalog would do.
- If no mount bears some instrument parked, there's no van to drive, so the refusal comes at once, however long the routes are, and names only such instruments. Whatever is refused with exit code 2 comes first.
- Just touching a stop, in either direction, is bottoming out. A load or a shock that equals its limit is allowed.
- Limits are applied before a figure is rounded for printing. It gets more decimal places if the usual ones would put it on the wrong side of its limit, as in "2.57 of 2.58".
- A mount or a suspension is ten times as stiff against its stop. Rubber is otherwise linear, and tires have no damping.
- Only bounce and pitch are modeled. Left and right wheels meet the same road, and there's no roll, braking or sideways shock.
- "At 20, …" reports the first of the route's loadings in which that speed isn't safe: its settled drive if that does harm, and otherwise its drive in one piece. "First" goes by the file's list of loadings, after "As weighed", and not by the route's.
- Distances and times use the lengths as entered, at the card's speeds.
- Every route starts settled. The van has settled again once nothing rough is under it, and every part is within a nanometer of parked and moves by less than that in a second. It then stays so until the next rough stretch.
- Level road before, between and after potholes takes next to no time to simulate. Once every part is within a picometer of parked, and moves by less than that in a second, the van stays so until a wheel meets the next bump. The stretch still counts as rough to its end.
- Ripples are a sine wave, which the tire follows at a single point. Potholes are evenly spaced and sharp-edged, and a wheel bridges a short one. A stretch with either is rough, even at a depth of 0, and one with neither is perfectly smooth.
- The stiffest mount limits the time step even if it could never be chosen, so the catalog's still do under an instrument with `keep`. A kept mount limits it only under its own instrument, and is the one that's named if the catalog has one as stiff. A step is also refused if it's over a twentieth of the van's quickest cycle with its instruments held still, or of the time to cross a ripple or a pothole at the posted limit. With a list of loadings, a refusal for a mount or the van names the first loading that sets the limit.
- If the dampers of both axles are too weak, the refusal names both, front first.
- An unknown field in the JSON file is refused, and extra columns in the catalog are ignored, whatever they're called. If one of the six that are read is there twice, the catalog is refused, and that column is named. Two instruments, routes, loadings or mounts in the catalog can't share a name, and names that differ only in case, spacing or invisible characters are the same.
- A loading that gives no pitch inertia has the van's, and if the van has none either, it's estimated from the loading's own weights.
- A loading may leave exactly 1 mm of bump or droop, and there's no upper limit on what it leaves. Its `instruments` can't be an empty list.
- A route may name "As weighed" in a file that has no list of loadings, which changes nothing.
