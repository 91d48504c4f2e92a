# Notes

## Open questions about the spec
- **What are the caps?** The spec gives no numbers. They're 20 ppm of calcium, 1 dKH of alkalinity and 50 ppm of magnesium a day. A keeper may ask for lower ones but not for higher, since that would be a way around the uncapped call.
- **What if a water change alone moves an ion by more than its cap?** No dose can undo a rise, and dosing after a fall only adds a second swing. So the capped call refuses the plan, and says which change is at fault.
- **Is a tank "already at its targets" on a day when a water change moves it off them?** We say no: what counts is the level just before dosing. That day's dose also corrects for the change.
- **Does the cap limit the dose, or the level?** The level. A tank at its targets has to get all that it consumes, even if that's more than the cap, so we take it that a dose is spread over its day. Poured at once, it can pass the cap: a low tank that uses 2.5 dKH a day is told to add 3.5.
- **Is the cap for each planned day, or for any 24 hours?** Each planned day, as the spec words it. So a dose can take alkalinity from 6 to 7 dKH, and the next morning's water change from 7 to 8, in a plan that's marked as capped. A cap on any 24 hours would have to dose less around a change, or refuse more of them.
- **Should the number of days be when the tank first gets to its targets, or when it gets there to stay?** When it first does. So a tank that tests at its targets reports 0 days, even if a water change on day 1 leaves its magnesium 20 ppm high for the whole schedule. Counting to the last arrival would report none there, but would put a routine change on day 30 into the count.
- **Should the uncapped call lift only the cap of the ion that crashed?** It lifts all three, on every day. So a rescue of alkalinity also raises a low magnesium by 200 ppm in a day, and allows any water change a month later. The keeper could name the ions and days instead.
- **Should a schedule stop early if it can never get to its targets?** It runs to `max_days`, since the other ions still need their doses. If magnesium is high and nothing consumes it, ten million days take 1.7 GB, and a large enough `max_days` would use up the memory. The alternatives are to stop once the days repeat, or to limit `max_days`.
- **Should a target that no reef could live at be refused?** It isn't. An alkalinity target of 143, which is 8 dKH entered in ppm by mistake, gets a capped plan that climbs there in 135 days. Refusing it would need a range for each ion.

## Rules that must always hold
1. No day moves any ion by more than its cap, unless I asked for the uncapped plan.
2. A plan says truly whether it came from the uncapped call, and no other program can alter one.
3. I'm never told to dose a negative amount.
4. On a water change day, the level before dosing is the blend of tank water and new water by volume.
5. If my tank is at its targets, each day's dose is exactly what it consumes.
6. Dosing moves each level toward its target, and never past it.
7. The number of days that I'm told is the day on which the schedule gets there.
8. My schedule stops as soon as I've had my `min_days` and my water changes, and the tank is at its targets.
9. I'm refused only for a reason that's true of my request.

## Other rules
- A high level comes down only by consumption or a planned water change. If consumption would bring it down faster than the cap, it's dosed enough to slow it.
- A water change and that day's dose share one cap, which covers the day's highest and lowest levels.
- The schedule doesn't steer a level off its target to prepare for a later water change.
- If a water change moves the tank off its targets, the schedule goes on until the tank is back, or until `max_days`.
- A day can have one water change, of anything up to the whole tank. One after `max_days` is refused.
- Test results, targets, consumption and salt mixes must be from 0 to 1,000,000. The volume and all three strengths must be finite and above 0.
- Each additive raises only its own ion and adds no volume, and consumption is the same every day.
- Milliliters aren't rounded.
- A level within a ten-millionth of its target at the end of a day is taken to be at it.
