# Notes

## Open questions about the spec
- **Is a load rating for a parked van or a moving one?** Catalogs usually give a static rating, but the spec can be read either way. The program takes the safer reading: the peak load on the road has to stay within the rating. So it may pass over a mount that its maker would allow.
- **At which speeds must a mount not bottom out?** The program takes a "tested route" to be one that's driven at the speeds on its card. Other speeds may do harm, slower ones too, so the card names the slower speeds to avoid.
- **What if a stretch has no safe speed?** "Exactly one speed" and "never bottoms out" can't both hold then. The program prints no card at all, and says what's in the way.
- **May a wheel leave the ground at a card's speed?** The spec only limits what happens to the equipment, so it may, and the card says so.

## Rules that must always hold
1. No chosen mount carries more than its load rating, parked or at a card's speed.
2. No chosen mount bottoms out at a card's speed.
3. No instrument is shaken past its shock limit at a card's speed.
4. Each stretch of road gets exactly one speed, within its posted limit.
5. A time step too coarse for the stiffest mount is refused.
6. Of the mounts that pass the screening, the plan takes those that allow the quickest trips, and the cheapest of those.
7. The road only pushes on a tire, and never pulls it down.
