# Notes

## Open questions about the spec
- **Should a route be driven in one piece?** Each stretch is driven by itself, from a settled van, so a mount can still bottom out where two rough stretches meet. Give the example's van and instruments two stretches of 5 m, each with a limit of 30 km/h and one pothole of 2,500 by 60 mm. The card says 30 for both, but driving them in a row bottoms out the fridge, with 60 kg on mounts rated for 45. Entered as one stretch, the same road gets 15 km/h. Driving whole routes needs a rule for where and how quickly the speed changes. It also ties each stretch's speed to the one before, which the search for the quickest plan doesn't allow for.

## Rules that must always hold
1. No chosen mount carries more than its load rating, parked or at a card's speed.
2. No chosen mount bottoms out at a card's speed.
3. No instrument is shaken past its shock limit at a card's speed.
4. Each stretch of road gets exactly one speed, within its posted limit.
5. A time step too coarse for the stiffest mount is refused.
6. With 1,000 combinations of mounts or fewer, no safe one is quicker than the plan, or as quick and cheaper, and there's no plan only if none is safe.
7. With more combinations, changing one instrument's mount never gives a quicker safe plan, or a cheaper one that's as quick. A plan that may not be the best of all says so.
8. Every figure that's printed, in a plan or a refusal, comes from the van with its mounts installed. A refusal says which mounts those were.
9. The road only pushes on a tire, and never pulls it down.
10. Rules 1 to 3 hold at every time step of a drive, and stopping a drive early never changes its verdict.
11. "Avoid" lists every unsafe whole speed from 5 km/h to just under the card's, and no other.
12. The printed mounts, speeds and worst figures are the plan's.
13. A van is refused if a damper has under a tenth of its wheel's critical damping.

## Other rules that a user would notice
- The speeds that are tried for a card are the multiples of 5 km/h under the posted limit, and the limit itself. A refusal's speeds are among those too, so its "needs 5-15 km/h" says nothing of 7.
- A load rating is against the peak load on the road, and a "tested route" is one that's driven at its card's speeds.
- If a stretch has no safe speed, no card is printed at all. A wheel may leave the ground at a card's speed, and the card says so.
- One set of mounts serves all the routes, and each route's time counts once. An instrument's mounts are all of one kind and share its load equally.
- A combination of mounts is judged only by how the van drives with those mounts installed. A tie in both time and price may go either way, but the same input always gives the same plan.
- Any number of combinations are all tried if just one instrument has a choice of mounts.
- Otherwise, with more than 1,000 combinations, the search starts from the best that a screening of the catalog finds, and the plan is never worse than that. The screening leaves out the instruments' push on the floor. If it finds nothing safe, the search starts from the mounts that came nearest.
- A refusal says that no mount suits an instrument only if none bears it parked, or if every combination leaves it a stretch with no safe speed, however the other instruments fare. Its figures are with the others on the mounts that came nearest to being safe. The "gentlest" speed is the one with the least shock.
- If no mount bears some instrument parked, there's no van to drive, so the refusal names only such instruments.
- Just touching a stop, in either direction, is bottoming out. A load or a shock that equals its limit is allowed.
- Limits are applied before a figure is rounded for printing. It gets more decimal places if the usual ones would put it on the wrong side of its limit, as in "2.57 of 2.58".
- A mount or a suspension is ten times as stiff against its stop. Rubber is otherwise linear, and tires have no damping.
- Only bounce and pitch are modeled. Left and right wheels meet the same road, and there's no roll, braking or sideways shock.
- Each stretch is driven at a steady speed, with 5 s of level road after it.
- Ripples are a sine wave, which the tire follows at a single point. Potholes are evenly spaced and sharp-edged, and a wheel bridges a short one. A stretch with neither is perfectly smooth.
- The stiffest mount limits the time step even if it could never be chosen. A step is also refused if it's over a twentieth of the van's quickest cycle with its instruments held still, or of the time to cross a ripple or a pothole at the posted limit.
- If the dampers of both axles are too weak, the refusal names both, front first.
- An unknown field in the JSON file is refused, and an extra column in the catalog is ignored. Two instruments, routes or mounts can't share a name, and names that differ only in case, spacing or invisible characters are the same.
