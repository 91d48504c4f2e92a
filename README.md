# reef

A Stet package that plans a reef tank's daily doses of calcium, alkalinity and magnesium. It moves each level toward its target, replaces what the corals use, allows for water changes, and says how many days that takes. No day moves a level by more than its cap: **20 ppm of calcium, 1 dKH of alkalinity and 50 ppm of magnesium.**

## Using it
Add it to your program with `stet add PATH/TO/THIS/FOLDER aquarium/reef`.

```stet
import aquarium/reef { Levels, Request, Tank, WaterChange }

fn main() {
  tank = Tank {
    liters: 200.0,
    tested: Levels { calcium: 380.0, alkalinity: 6.2, magnesium: 1180.0 },
    target: Levels { calcium: 430.0, alkalinity: 8.5, magnesium: 1350.0 },
    consumption: Levels { calcium: 4.0, alkalinity: 0.5, magnesium: 1.0 },
    strength: Levels { calcium: 37.0, alkalinity: 5.3, magnesium: 47.0 },
  }
  salt_mix = Levels { calcium: 440.0, alkalinity: 9.0, magnesium: 1320.0 }
  change = WaterChange { day: 3, liters: 30.0, salt_mix }

  plan = reef.plan(Request { tank, water_changes: [change] })
  for day in plan.days {
    Console.print("Day {day.number}: {day.milliliters.alkalinity.to_fixed(1)} mL of alkalinity")
  }

  if plan.days_to_target() is some(days) { Console.print("At its targets after {days} days") }
}
```

Calcium and magnesium are in ppm, and alkalinity is in dKH. An additive's `strength` is how far 1 mL raises 1 liter, so a bottle that says "1 mL raises 100 L by 0.37 ppm" has a strength of 37. Make a water change at the start of its day, and **spread each dose over the day**, since it includes what the corals will use.

| Call | What it does |
|-|-|
| `plan(request)` | Plans until the water changes are over and the tank is at its targets. The request's `min_days` (1) and `max_days` (365) bound the schedule's length. |
| `plan(request, reef.daily_cap / 2)` | Plans under a lower cap. A higher one is refused. |
| `plan_uncapped(request)` | Corrects a crash by raising each low level to its target in one day. It's a restricted function, which a program's limits can ban. |
| `plan.days` | Has each day's doses in `milliliters`, and its levels at the `start`, `before_dosing` and at the `end`. |
| `plan.days_to_target()` | Says when all three levels are first at their targets, or none if that's not within `max_days`. `days_to_target_of(ion)` says it for one. |
| `plan.pace` | Is `:capped(cap)` or `:uncapped`, by which call made the plan. |

Both planning calls may fail with a `Problem`, which prints as a sentence. `plan` refuses a water change that would pass the cap by itself. demo/main.stet prints two whole schedules: build it with `stet build demo/main.stet -o tmp/demo`, and run `tmp/demo`.

## What's proved
These hold for every plan. Levels are floats, so those marked ~ allow a millionth of a ppm or a dKH for rounding.
- In a plan from `plan`, an ion's levels at the start of a day, before dosing and at its end are all within the cap of each other (~). That cap is never above `daily_cap`.
- A plan's pace says which call made it.
- No dose is negative.
- Each water change is on its day, and the level before dosing is then the blend of the two waters by volume (~).
- An ion that's at its target before dosing gets a `dose` of exactly its daily consumption.
- Each day starts where the last one ended, and ends at the level that its dose and the consumption give (~). The milliliters are the dose times the volume, over the strength.
- Dosing never takes a level away from its target, or past it. A day ends short of the target only if the cap is used up (~), or the level is high and gets no dose.
- The number of days that's reported is the first on which the schedule is at the targets.
- Planning never panics, given the memory for its days. With the usual cap and no water changes, `plan` refuses a request whose numbers are in range only by reporting a dose that's too large for a float.

## What's only tested
- That a water change is refused only if it's invalid or passes the cap, that only an overflowing dose is reported as one, and that each refusal names the right cause.
- The values of the three caps, and that `get(ion)`, which the proofs read levels and doses with, picks that ion's field.
- That a keeper who pours the planned milliliters, day after day, gets the predicted levels. That's compared with a separate simulation of the tank, on generated requests.
