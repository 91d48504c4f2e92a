# Notes

## Open questions about the spec
None.

## Rules that must always hold
1. No day moves any ion by more than its cap, unless I asked for the uncapped plan.
2. A plan says truly whether it came from the uncapped call, and no other program can alter one.
3. I'm never told to dose a negative amount.
4. On a water change day, the level before dosing is the blend of tank water and new water by volume.
5. If my tank is at its targets, each day's dose is exactly what it consumes.
6. Dosing moves each level toward its target, and never past it.
7. The number of days that I'm told is the day on which the schedule arrives, with each level from its target up to its ceiling.
8. My schedule stops as soon as I've had my `min_days` and my listed water changes, and the tank has arrived.
9. I'm refused only for a reason that's true of my request.
10. If I spread each dose over its day, no level in a capped plan moves by more than its cap in any 24 hours.
11. My plan holds a level back only as far as the cap needs, and a water change is refused only if it really passes the cap.
12. I'm never given a plan toward a target above 800 ppm of calcium, 20 dKH of alkalinity or 2,500 ppm of magnesium. My ceilings are from my targets up to those limits.
13. If I list the added changes myself and offer nothing, I get the same levels, doses and number of days.
14. An added change never passes the cap of a capped plan, is never refused, and never raises a level above its ceiling.
15. Water is changed unasked only for a stuck level, within the sizes and the interval that I offered, and not before my first day.
16. No day of a plan, from either call, has more of an additive than my limit, beyond rounding.
17. If my limits cover consumption, and my plan without them never goes over them, giving them changes nothing.
18. A program that gives no ceilings, offer or limits needs no edit to make a request or read a plan. There may be new kinds of refusal.
19. A program that uses this package as README.md shows can be released.
20. No plan has a limit below what the tank consumes, beyond rounding.
21. Within the interval after an added change, every level is at least back, unless `max_days` comes first. "Back" is at that morning's level or the target, whichever is lower.

## Other rules
- The caps are 20 ppm of calcium, 1 dKH of alkalinity and 50 ppm of magnesium, and may only be lowered.
- The cap limits the level, and not the dose. So a low tank that uses 2.5 dKH a day is told to add 3.5.
- The uncapped call lifts the cap from all three ions, on every day, and holds nothing back for a water change. It still obeys the limits.
- "At its targets" is judged just before dosing, so a day's dose also corrects for its water change.
- The number of days is the first arrival, even if a later water change undoes it. A plan also says whether it ends arrived, going by the test results if it has no days.
- A schedule that can't arrive runs to `max_days`.
- A high level comes down only by consumption or a water change, listed or added. If consumption would bring it down faster than the cap, it's dosed enough to slow it.
- A water change and that day's dose share one cap, which covers the day's highest and lowest levels.
- An ion's level before one day's dosing, at that day's end and just after the next morning's water change are all within the cap of each other. A swing of exactly the cap is allowed.
- On the day before a listed water change, each level moves as far toward its target as those two rules and its limit allow, each ion by itself, under the cap that was asked for. So a low level gets a smaller dose, and a falling one gets enough to slow it.
- A level is held still at most. It's never steered away from its target to make room for a water change.
- A level is held back only for a change that moves it the same way as the day's dosing did.
- A listed water change that passes the cap is refused, naming its day and the ion. One that goes the same way as the day before is judged with the level held still, and one that goes the other way from where that day's full move ends.
- Changes on consecutive days count as 24 hours apart, and don't share a cap.
- If a water change leaves a level below its target or above its ceiling, the schedule goes on until the tank is back, or until `max_days`.
- A day can have one water change, of anything up to the whole tank. One after `max_days` is refused.
- A target may be from 0 to its ion's limit in rule 12, inclusive. Both calls refuse any other as a bad target, in a sentence that gives that limit and its unit.
- Test results, consumption and salt mixes must be from 0 to 1,000,000. The volume and all three strengths must be finite and above 0.
- Each additive raises only its own ion and adds no volume, and consumption is the same every day.
- Milliliters aren't rounded.
- A level within a ten-millionth of its target at the end of a day is taken to be at it. So is one that's no more than that above its ceiling.
- With no ceilings, the ceilings are the targets. Dosing aims at the target either way.
- Both calls refuse a ceiling that's below its target or above its limit, naming the ion.
- Both calls refuse an offer unless 0 < least ≤ most ≤ the tank's volume, the interval and the first day are at least 1 and the salt mix is in range, even if no level is high.
- A change may be added on a morning that's after all the listed changes, at least the interval after the latest change of either kind, and not before the offer's first day. A listed change of 0 liters counts.
- The first day is 1 unless it's given. One after `max_days` adds nothing, and none makes a schedule go on after the tank has arrived.
- A level is stuck if it would still be above its ceiling after the interval's days of consumption, the offered salt mix is below that ceiling, and its consumption is below any cap.
- An added change is the fewest liters that bring every stuck level to its ceiling, or the least that was offered if that's more. It's cut to the most that was offered, to what keeps all three ions to any cap over any 24 hours, to what raises no level above its ceiling or further above it, and to what each limit can dose back on top of consumption in the interval's days, counting the change's own. Listed changes aren't cut.
- If that leaves less than the least, nothing is added, and the plan looks again the next morning. Exactly the least is enough.
- Nothing is held back to make room for an added change. On its own day it works as a listed one does, and may take a level below its target.
- Liters aren't rounded, and rounding never costs a day or a change. So an added change may pass the cap, a ceiling or what can be dosed back by a twenty-millionth, and a level with no more room than that has none.
- A request may limit any of the three additives to so many milliliters a day. Both calls refuse a limit that isn't a finite number above 0, naming the additive.
- A limit covers the day's whole dose, including what replaces consumption. A day that would take more gets the limit, and the level ends where that leaves it. The other additives aren't cut to match.
- The numbers of days, the schedule's end and the water changes go by the levels that the limited doses give. So a limit can get a listed change refused, by leaving a level further from its salt mix.
- A limit that's exactly what's consumed holds a low level still, so it never arrives.
- Both calls refuse a limit below that, naming the additive, even for a high level or a plan of no days. They do so after checking the request's other numbers, and before judging any water change against the cap.
- Exactly the limit is allowed, and rounding never costs a day or refuses a limit. So a limit may fall short of consumption by what would raise the level a ten-millionth, and a dose may then pass it by as much.
- If a limit ties with the dose of a day that's held back, giving it may alter the plan by rounding. Rules 13 and 17 can't both be exact there, and 13 is.
