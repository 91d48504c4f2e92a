# Notes

## Open questions about the spec
None.

## Rules that must always hold
1. If I spread each dose over its day, no level moves by more than its cap in any 24 hours, unless I asked for the uncapped plan.
2. A plan says truly whether it came from the uncapped call, and no other program can alter one.
3. I'm never told to dose a negative amount.
4. On a water change day, the level before dosing is the blend of tank water and new water by volume.
5. If my tank is at its targets, each day's dose is exactly what it consumes.
6. Dosing moves each level toward its target, never past it, and holds it back for a water change only as far as the cap needs.
7. My schedule stops as soon as I've had my `min_days` and my listed water changes, and the tank has arrived. The number of days that I'm told is the day on which it first arrives.
8. I'm refused only for a reason that's true of my request. So a water change is refused only if it really passes the cap.
9. I'm never given a plan toward a target above 800 ppm of calcium, 20 dKH of alkalinity or 2,500 ppm of magnesium. My ceilings are from my targets up to those numbers.
10. Water is changed unasked only for a stuck level, within the sizes and the interval that I offered, and not before my first day. Such a change is never refused, and never raises a level above its ceiling.
11. Within the interval after an added change, every level is at least back, unless `max_days` comes first. "Back" is at that morning's level or the target, whichever is lower.
12. If I list the added changes myself and offer nothing, I get the same levels, doses and number of days.
13. Beyond rounding, no day from either call has more of an additive than my limit, and no plan has a limit below what the tank consumes. Limits that cover consumption, and that my plan without them never goes over, change nothing.
14. A program that uses this package as README.md shows can be released.

## Other rules
**Dosing**
- The cap is on the level, and not the dose. So a low tank that uses 2.5 dKH a day is told to add 3.5, and a high level that would fall faster than the cap is dosed enough to slow it.
- "At its targets" is judged just before dosing, so a day's dose also corrects for its water change.
- Each additive raises only its own ion, and adds no volume.
- A day that would take more than a limit gets the limit, and the other additives aren't cut to match. The days and the water changes go by the levels that this gives, so a limit can get a listed change refused.
- A plan with no days ends arrived if the test results have.

**Water changes**
- A day's levels at its start, before dosing and at its end are all within the cap of each other. So are those before its dosing, at its end and just after the next morning's change. Exactly the cap is allowed. Changes on consecutive days count as 24 hours apart, and don't share a cap.
- A level is held back only for a listed change that moves it the same way as the day before's dosing, each ion by itself, under the cap that was asked for. So a low level gets a smaller dose, and a falling one gets enough to slow it. It's held still at most, and the uncapped call holds nothing back.
- A listed change that goes the same way is judged against the cap with the level held still. One that goes the other way is judged from where the day before's full move ends.
- On its own day, an added change works as a listed one does, and may take a level below its target. It never raises one that's already above its ceiling. The interval for dosing back counts that day.
- Exactly the least is enough for an added change. If there's no room for it, the plan looks again the next morning.
- A listed change of 0 liters starts an interval.
- The offer's first day is 1 unless it's given, and doesn't affect listed changes. One after `max_days` adds nothing, and none makes a schedule go on after the tank has arrived.

**Refusals**
- Test results, consumption and salt mixes must be from 0 to 1,000,000. The volume, the strengths and any limits must be finite and above 0, and a cap must be above 0.
- A target may be from 0 to its number in rule 9, inclusive. The refusal of any other target, or of a ceiling, gives that number and its unit.
- `min_days` must be from 0 to `max_days`.
- A day from 1 to `max_days` can have one listed change, of anything up to the whole tank.
- An offer must have 0 < least ≤ most ≤ the tank's volume, and an interval and a first day of at least 1, even if no level is high.
- A limit below consumption is refused even for a high level, or a plan of no days.
- A refusal names any ion or day that's at fault. The first mistake is refused, in this order: the cap, the tank, the ceilings, a bad limit, `min_days`, the listed changes, the offer, a limit below consumption, and then the earliest change that passes the cap. Ions go in the order calcium, alkalinity, magnesium.

**Rounding**
- Milliliters and liters aren't rounded, and rounding never costs a day or a change, or refuses a limit.
- A level that ends a day within a ten-millionth of its target is taken to be at it. So is one that's no more than that above its ceiling.
- An added change may pass the cap, a ceiling or what can be dosed back by a twenty-millionth, and a level with no more room than that has none.
- A limit may fall short of consumption by what would raise the level a ten-millionth, and a dose may then pass it by as much.
- If a limit ties with the dose of a day that's held back, giving it may alter the plan by rounding. Rules 12 and 13 can't both be exact there, and 12 is.
