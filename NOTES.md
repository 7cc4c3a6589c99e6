# Notes

## Rules that must always hold
1. At a card's speed, no mount carries more than its load rating or bottoms out, and no instrument is shaken past its shock limit. That holds in each of the route's loadings and at every time step, both from a settled van and along the whole route when it's driven by its card. Stopping a drive early never changes its verdict.
2. No mount is overloaded or on its stop when parked, in any loading, even one that no route uses.
3. Each stretch of road gets exactly one speed, within its posted limit.
4. "Avoid" lists every whole speed from 5 km/h to just under the card's that's unsafe in any of the route's loadings, and no other.
5. An instrument with `keep` only ever gets those mounts, with their own figures and at no cost, and "No mount suits" is never said of it. Any other instrument only gets mounts from the catalog.
6. With 1,000 combinations of mounts or fewer, none has cards that are quicker than the plan's, or as quick and cheaper, and there's no plan only if none is safe. With more, changing one instrument's mount never does better, and a plan that may not be the best of all says so.
7. The printed mounts, speeds and worst figures are the plan's. Every figure, in a plan or a refusal, comes from the van with its mounts installed, and a refusal says which mounts those were.
8. A plan says that the pitch inertia was estimated exactly when one of its cards rests on an estimate.
9. A time step too coarse for the stiffest mount, kept or in the catalog, is refused, in any loading, even one that no route uses.
10. A van is refused if a damper has under a tenth of its wheel's critical damping.
11. The road only pushes on a tire, and never pulls it down.

## Other rules that a user would notice
### The input
- An unknown field in the JSON file is refused.
- If one of the catalog's six columns is there twice, the refusal names it. Extra columns may share a heading.
- Two instruments, routes, loadings or mounts in the catalog can't share a name. Names that differ only in case, spacing or invisible characters are the same.
- A loading that gives no pitch inertia has the van's. If the van has none either, it's estimated from the loading's own weights.
- A loading drives as if the van had been entered with its figures, but sits lower or higher. On each axle, its extra kg × 9.80665 / (2 × `spring_n_per_mm`) comes off `bump_mm` and is added to `droop_mm`. It's refused if that leaves under 1 mm of either, and there's no upper limit. Its `instruments` can't be an empty list.
- A route may name "As weighed" even in a file that has no list of loadings.
- A damper needs 0.2 × √((spring + tire, in N/m) × half the axle's unsprung mass), in Ns/m. The refusal gives the least that would do on each axle that has less, front first.
- The catalog is needed even if every instrument keeps its mounts. A kept mount needn't be in it, and has its own figures even if the catalog has the same name.
- The van's quickest bounce, which limits the time step, is estimated with its instruments held still, by adding up its springs or its dampers with the hardest mounts on offer.
- A time step that's too coarse for a mount or the van is refused with the first loading that sets the limit, if the file lists any. A kept mount is the one that's named if the catalog has one as stiff.

### The simulation
- Only bounce and pitch are modeled. Left and right wheels meet the same road, and there's no roll, braking or sideways shock.
- An instrument's mounts share its load equally. A mount or a suspension is ten times as stiff against its stop. Rubber is otherwise linear, and tires have no damping.
- Ripples are a sine wave, which the tire follows at a single point. Potholes are evenly spaced and sharp-edged, and a wheel bridges a short one. A stretch with either is rough from end to end, even at a depth of 0, and one with neither is perfectly smooth.
- When a route is driven in one piece, a stretch begins where the one before ends, with its last ripple completed. The van goes at the lowest speed of the rough stretches that are under it, axle to axle, or of the smooth ones if none is rough.
- A stretch is judged by two drives, one from a settled van and one in one piece from the start of its route. Both end with 5 s of level road.
- Every route starts *settled*. The van has settled again once nothing rough is under it, and every part is within a nanometer of parked and moves by less than that in a second. It then stays so until the next rough stretch.
- On the level road before, between and after potholes, the van *rests* once every part is within a picometer of parked and moves by less than that in a second. It then stays so until a wheel meets the next bump.
- Just touching a stop, in either direction, is bottoming out. A load or a shock that equals its limit is allowed.

### A plan
- Each route's time counts once, however many loadings it has. Distances and times use the lengths as entered.
- A tie in both time and price may go either way, but the same input always gives the same plan.
- Kept mounts count as one choice toward the 1,000 combinations. Any number are all tried if just one instrument has a choice.
- Otherwise, with more than 1,000, it starts from the best that a screening of the catalog finds, and the plan is never worse than that one's cards. The screening leaves out the joins, and the instruments' push on the floor. If it finds nothing, or nothing within one change of its best is safe, it starts from the mounts that came nearest. Such a plan always says that not every combination was tried.
- The worst figures cover both drives of each stretch. "Wheels leave the ground" goes by the settled drive, in any of the route's loadings.
- The warning of an estimated inertia follows the last card, before the one that not every combination was tried.
- "At 20, …" reports the first of the route's loadings in which that speed isn't safe: its settled drive if that does harm, and otherwise its drive in one piece. "First" goes by the file's list of loadings, after "As weighed", and not by the route's.
- Limits are applied before a figure is rounded for printing. It gets more decimal places if the usual ones would put it on the wrong side of its limit, as in "2.57 of 2.58".

### When there's no plan
- If any stretch has no safe speed, no card is printed at all.
- If no mount bears some instrument parked, the refusal comes at once, however long the routes are. Whatever is refused with exit code 2 comes first.
- If not every combination was tried, a refusal says that there may still be a safe one.
- A refusal only gives speeds that a card could show, so its "needs 5-15 km/h" says nothing of 7.
- Under an instrument that no mount suits, the figures are with the others on the mounts that came nearest to being safe. The "gentlest" speed is the one whose worst shock among the route's loadings is least.
- With a list of loadings, a refusal's harm and figure are those of the first loading in which that instrument comes to harm, parked or at the gentlest speed, and it's named in parentheses. A later one may fare worse. Lines that give speeds, or blame the road before, go by all the route's loadings together and name none.
- A refusal blames the road before if some combination that was tried has a harmless speed on every stretch by itself. It shows one such combination, and the first stretch of each route that's left no speed.
- A refusal that blames kept mounts lists just those. It doesn't look at whether one in the catalog would do.
