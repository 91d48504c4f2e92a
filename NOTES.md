# Notes

## Open questions about the spec
There are none.

## Rules that must always hold
1. No day moves any ion by more than its cap, unless I asked for the uncapped plan.
2. A plan says truly whether it came from the uncapped call, and no other program can alter one.
3. I'm never told to dose a negative amount.
4. On a water change day, the level before dosing is the blend of tank water and new water by volume.
5. If my tank is at its targets, each day's dose is exactly what it consumes.
6. Dosing moves each level toward its target, and never past it.
7. The number of days that I'm told is the day on which the schedule gets there.
8. My schedule stops as soon as I've had my `min_days` and my water changes, and the tank is at its targets.
9. I'm refused only for a reason that's true of my request.
10. If I spread each dose over its day, no level in a capped plan moves by more than its cap in any 24 hours.
11. My plan holds a level back only as far as the cap needs, and a water change is refused only if it really passes the cap.
12. I'm never given a plan toward a target above 800 ppm of calcium, 20 dKH of alkalinity or 2,500 ppm of magnesium.

## Other rules
- The caps are 20 ppm of calcium, 1 dKH of alkalinity and 50 ppm of magnesium, and may only be lowered.
- The cap limits the level, and not the dose. So a low tank that uses 2.5 dKH a day is told to add 3.5.
- The uncapped call lifts the cap from all three ions, on every day, and holds nothing back for a water change.
- "At its targets" is judged just before dosing, so a day's dose also corrects for its water change.
- The number of days is the first arrival, even if a later water change moves the tank off its targets.
- A schedule that can't arrive runs to `max_days`.
- A high level comes down only by consumption or a planned water change. If consumption would bring it down faster than the cap, it's dosed enough to slow it.
- A water change and that day's dose share one cap, which covers the day's highest and lowest levels.
- An ion's level before one day's dosing, at that day's end and just after the next morning's water change are all within the cap of each other. A swing of exactly the cap is allowed.
- On the day before a water change, each level moves as far toward its target as those two rules allow, each ion by itself, under the cap that was asked for. So a low level gets a smaller dose, and a falling one gets enough to slow it.
- A level is held still at most. It's never steered away from its target to make room for a water change.
- A level is held back only for a change that moves it the same way as the day's dosing did.
- A water change that passes the cap is refused, naming its day and the ion. One that goes the same way as the day before is judged with the level held still, and one that goes the other way from where that day's full move ends.
- Changes on consecutive days count as 24 hours apart, and don't share a cap.
- If a water change moves the tank off its targets, the schedule goes on until the tank is back, or until `max_days`.
- A day can have one water change, of anything up to the whole tank. One after `max_days` is refused.
- A target may be from 0 to its ion's limit in rule 12, inclusive. Both calls refuse any other as a bad target, in a sentence that gives that limit and its unit.
- Test results, consumption and salt mixes must be from 0 to 1,000,000. The volume and all three strengths must be finite and above 0.
- Each additive raises only its own ion and adds no volume, and consumption is the same every day.
- Milliliters aren't rounded.
- A level within a ten-millionth of its target at the end of a day is taken to be at it.
