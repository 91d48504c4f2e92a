# Notes

## Open questions about the spec
- **What are the caps?** The spec gives no numbers. They're 20 ppm of calcium, 1 dKH of alkalinity and 50 ppm of magnesium a day. A keeper may ask for lower ones but not for higher, since that would be a way around the uncapped call.
- **What if a water change alone moves an ion by more than its cap?** No dose can undo a rise, and dosing after a fall only adds a second swing. So the capped call refuses the plan, and says which change is at fault.
- **Is a tank "already at its targets" on a day when a water change moves it off them?** We say no: what counts is the level just before dosing. That day's dose also corrects for the change.
- **Does the cap limit the dose, or the level?** The level. A tank at its targets has to get all that it consumes, even if that's more than the cap, so we take it that a dose is spread over its day.

## Rules that must always hold
1. No day moves any ion by more than its cap, unless I asked for the uncapped plan.
2. A plan says truly whether it came from the uncapped call.
3. I'm never told to dose a negative amount.
4. On a water change day, the level before dosing is the blend of tank water and new water by volume.
5. If my tank is at its targets, each day's dose is exactly what it consumes.
6. Dosing moves each level toward its target, and never past it.
7. The number of days that I'm told is the day on which the schedule gets there.
