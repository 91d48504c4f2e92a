# reef

A Stet package that plans a reef tank's daily doses of calcium, alkalinity and magnesium. It moves each level toward its target, replaces what the corals use, allows for water changes, and says how many days that takes. No level moves by more than its cap in any 24 hours of a plan: **20 ppm of calcium, 1 dKH of alkalinity and 50 ppm of magnesium.**

## Using it
Add it to your program with `stet add PATH/TO/THIS/FOLDER aquarium/reef`.

```stet
import aquarium/reef { Levels, Request, Tank, WaterChange }

fn main() {
  tank = Tank {
    liters: 200.0,
    tested: Levels { calcium: 380.0, alkalinity: 6.2, magnesium: 1180.0 },
    target: Levels { calcium: 430.0, alkalinity: 8.5, magnesium: 1350.0 },
    consumption: Levels { calcium: 4.0, alkalinity: 0.5, magnesium: 1.0 },
    strength: Levels { calcium: 37.0, alkalinity: 5.3, magnesium: 47.0 },
  }
  salt_mix = Levels { calcium: 440.0, alkalinity: 9.0, magnesium: 1320.0 }
  change = WaterChange { day: 3, liters: 30.0, salt_mix }

  plan = reef.plan(Request { tank, water_changes: [change] })
  for day in plan.days {
    Console.print("Day {day.number}: {day.milliliters.alkalinity.to_fixed(1)} mL of alkalinity")
  }

  if plan.days_to_target() is some(days) { Console.print("At its targets after {days} days") }
}
```

Calcium and magnesium are in ppm, and alkalinity is in dKH. An additive's `strength` is how far 1 mL raises 1 liter, so a bottle that says "1 mL raises 100 L by 0.37 ppm" has a strength of 37. Make a water change at the start of its day, and **spread each dose over the day**, since it includes what the corals will use.

On the day before a water change, a level may be held back, so that the day's move and the change together keep to the cap. **The plan knows nothing of the 24 hours before day 1.** If you've just dosed or changed water, allow for that yourself.

| Call | What it does |
|-|-|
| `plan(request)` | Plans until the water changes are over and the tank is at its targets. The request's `min_days` (1) and `max_days` (365) bound the schedule's length. |
| `plan(request, reef.daily_cap / 2)` | Plans under a lower cap. A higher one is refused. |
| `plan_uncapped(request)` | Corrects a crash by raising each low level to its target in one day. It lifts the cap from all three ions, on every day of the plan. A program can ban it, with `nobody may use aquarium/reef.plan_uncapped` in its limits. |
| `plan.days` | Has each day's doses in `milliliters`, and its levels at the `start`, `before_dosing` and at the `end`. |
| `plan.days_to_target()` | Says when all three levels are first at their targets, or none if that's not within `max_days`. `days_to_target_of(ion)` says it for one. A later water change may move them off again. |
| `plan.pace` | Is `:capped(cap)` or `:uncapped`, by which call made the plan. |

Both planning calls may fail with a `Problem`, which prints as a sentence. Both refuse a target above 800 ppm of calcium, 20 dKH of alkalinity or 2,500 ppm of magnesium. `plan` refuses a water change that would pass the cap by itself. A level is held still at most to make room for one, and only if the change goes the same way. demo/main.stet prints two whole schedules: build it with `stet build demo/main.stet -o tmp/demo`, and run `tmp/demo`.

## What's proved
Levels are floats, so the rules marked ~ allow a millionth of a ppm or a dKH for rounding. A *realistic* tank has a volume and strengths from 1e-12 to 1e12.

**The cap**
- In a plan from `plan`, an ion's levels at the start of a day, before dosing and at its end are all within the cap of each other (~). That cap is the one that was asked for, and is never above 20 ppm, 1 dKH or 50 ppm.
- So are its levels before one day's dosing, at that day's end and just after the next morning's water change (~).
- So if each dose is spread evenly over its day, any two moments of that plan that are up to 24 hours apart have levels within the cap of each other, allowing two millionths for rounding. Changes on consecutive days count as 24 hours apart, and don't share a cap.
- A plan's pace says which call made it.
- In a plan from `plan_uncapped`, no level ends a day below its target, and none is held back for a water change.

**Doses and levels**
- No dose is negative or infinite.
- Each water change is on its day, and the level before dosing is then the blend of the two waters by volume (~). It's never outside the two, so a salt mix that matches the tank leaves it exactly as it was.
- An ion that's at its target before dosing gets a `dose` of exactly its daily consumption. Once there, it stays exactly at its target on that dose, until a water change brings in a different level. So a tank that tests at its targets gets exactly its consumption on every day of the plan, if its salt mixes match it.
- Each day starts where the last one ended, and ends at the level that its dose and the consumption give (~). The milliliters are the dose times the volume, over the strength, and in a realistic tank, pouring them gives that dose (~).
- Dosing never takes a level away from its target, or past it. A day ends short of the target only if the level is high and gets no dose, or it has moved a whole cap toward the target (~). That move counts from the start of the day or from just after its water change, so a change that goes the wrong way can cancel a day's progress.
- The one exception is the day before a water change, in a capped plan. A level may then stop short if its move and the change come to at least a whole cap in the target's direction (~), and going on to the target would pass the cap.

**The number of days**
- A schedule covers `min_days` and every water change, and then stops as soon as the tank is at its targets, or at `max_days`.
- The number of days that's reported is the first on which the schedule is at the targets.

**Refusals**
- Both calls refuse an invalid request, and `plan` refuses a cap that's out of range. Such a refusal names a number or a day that's really wrong.
- No plan has a target above 800 ppm of calcium, 20 dKH of alkalinity or 2,500 ppm of magnesium. A target from 0 up to and including its limit is valid.
- An additive is refused as too weak only if 1 ppm or 1 dKH would take over 1e50 mL of it.
- `plan_uncapped` accepts every valid request for a realistic tank.
- So does `plan`, under any cap that's in range, unless a water change passes that cap. It blames a change only if that would move the ion by more than the cap, once the earlier days are planned by the rules above (~).
- In particular, `plan` accepts water changes that would each keep to the cap in every water that the request names: the test results, the targets and all the salt mixes.
- Planning never panics, given the memory for its days.

### Where the proofs stop
- The cap is proved from the start of day 1 to the end of the last day, for water changes that are made at the same time of day and doses that are spread evenly. A dose that's poured all at once can pass it.
- Each ~ is for one day, and rounding can add up over many. In the tests it stays under a millionth for a whole plan.
- A high level that nothing consumes may never get to its target, and the schedule then runs to `max_days`. Each day takes about 170 bytes, so don't use a huge `max_days` to mean "no limit".
- In a tank that isn't realistic, it's only tested that the milliliters keep their precision.
- The proofs are about the tank that NOTES.md describes, whose consumption is the same every day. They can't tell whether the test results are right, or the caps are safe for your corals.

## What's checked on every call
The request's numbers, each water change's swing, and that each dose fits in a float. The rules above hold for those because the call refuses to plan otherwise.

## What's only tested
- That a keeper who pours the planned milliliters, day after day, gets the predicted levels, and no swing over the cap in any 24 hours. That's compared with a separate simulation of the tank, on generated requests.
- That the number of days is the distance to the target over the daily rate, rounded up.
- The defaults for `min_days`, `max_days` and the cap, how near to its target counts as being at it, each `Problem`'s sentence, and what the demo prints.
- From a program that adds this package, by the scripts in test/: that the example above runs, that `plan_uncapped` can be banned and has to be named in a `uses` list, that the compiler refuses to relabel, edit or forge a plan, and that a million days with water changes can be planned.

`stet prove --thorough` and `stet test --thorough --scripts` check all of this.
