# reef

This Stet package tells a reef keeper how much calcium, alkalinity and magnesium additive to dose each day. It moves each level from its test result toward its target, replaces what the corals use, allows for water changes, and says how many days that takes. Corals suffer from fast swings, so it caps how far a level moves in any 24 hours, at **20 ppm of calcium, 1 dKH of alkalinity and 50 ppm of magnesium.**

## Making a plan
Create a program and add the package to it.

```sh
stet new app tool empty
cd app
stet add PATH/TO/THIS/FOLDER aquarium/reef
```

Put this in src/main.stet.

```stet
import aquarium/reef { Ion, Levels, Request, Tank, WaterChange }

fn main() {
  tank = Tank {
    liters: 200.0,
    tested: Levels { calcium: 380.0, alkalinity: 6.2, magnesium: 1180.0 },
    target: Levels { calcium: 430.0, alkalinity: 8.5, magnesium: 1350.0 },
    consumption: Levels { calcium: 4.0, alkalinity: 0.5, magnesium: 1.0 },
    strength: Levels { calcium: 37.0, alkalinity: 5.3, magnesium: 47.0 },
  }
  salt_mix = Levels { calcium: 440.0, alkalinity: 9.0, magnesium: 1320.0 }
  change = WaterChange { day: 3, liters: 30.0, salt_mix }

  plan = reef.plan(Request { tank, water_changes: [change] })
  for day in plan.days {
    doses = Ion.all.map(ion => "{day.milliliters.get(ion).to_fixed(1)} mL of {ion.name}")
    Console.print("Day {day.number}: {doses.join(", ")}")
  }

  if plan.days_to_target() is some(days) { Console.print("At its targets after {days} days") }
  if not plan.ends_arrived() { Console.print("The tank hasn't arrived at the end of this plan") }
}
```

`stet run` then prints:

```text
Day 1: 129.7 mL of calcium, 56.6 mL of alkalinity, 217.0 mL of magnesium
Day 2: 110.7 mL of calcium, 51.3 mL of alkalinity, 187.0 mL of magnesium
Day 3: 75.7 mL of calcium, 30.2 mL of alkalinity, 187.0 mL of magnesium
Day 4: 21.6 mL of calcium, 18.9 mL of alkalinity, 119.4 mL of magnesium
At its targets after 4 days
```

An additive's `strength` is how far 1 mL raises 1 liter, so a bottle that says "1 mL raises 100 L by 0.37 ppm" has a strength of 37. `consumption` is how far each level falls in a day with no dose.

Each day has its doses in `milliliters`, any `water_change`, and its levels at the `start`, `before_dosing` and at the `end`. A level has *arrived* when it's at its target, or between that and a ceiling that you give. `days_to_target()` says when all three first arrive, or is none if they don't, and `days_to_target_of(ion)` says it for one. A later water change can undo that, so check `ends_arrived()` too.

A plan runs until your listed changes are over and the tank has arrived. It has at least the request's `min_days` (1), and at most its `max_days` (365). A high level that nothing consumes may never arrive, and each day takes about 180 bytes, so don't make `max_days` huge.

A call that can't plan fails with a `Problem`, which prints as a sentence. For example, `plan` refuses a listed water change that would pass the cap by itself, and both calls refuse a target that no reef could live at.

## Following a plan safely
- **Give alkalinity in dKH, including its consumption.** A consumption in ppm isn't caught, and would be dosed, at about 18 times what the tank uses. Calcium and magnesium are in ppm.
- **Spread each dose evenly over its day.** It includes what the corals will use, so pouring it all at once can pass the cap.
- **Change water at the start of its day,** before dosing, and always at the same time of day.
- **Allow for the 24 hours before day 1 yourself.** The plan doesn't know that you've just dosed or changed water. If you offer water, see [Planning again](#planning-again).

For sensitive corals, pass a lower cap, as in `plan(request, reef.daily_cap / 2)`. A higher one is refused.

To correct a crash, `plan_uncapped(request)` raises each low level to its target in one day, or as fast as its limit allows. **It lifts the cap from all three ions, on every day of the plan,** which can harm corals. The plan's `pace` records which call made it. A program can ban that call, with `nobody may use aquarium/reef.plan_uncapped` among the `limits` in its package.stet. demo/main.stet prints a schedule from each call.

## Bringing a high level down
No additive lowers a level. A request can give a `ceiling`, the highest levels that you're content with, and an `offer` of water that the plan may change for you. With no `ceiling`, the ceilings are the targets. Dosing aims at the targets either way.

```stet
import aquarium/reef { Levels, Offer, Request, Tank }

fn main() {
  tank = Tank {
    liters: 200.0,
    tested: Levels { calcium: 420.0, alkalinity: 8.0, magnesium: 1500.0 },
    target: Levels { calcium: 420.0, alkalinity: 8.0, magnesium: 1350.0 },
    consumption: Levels { calcium: 4.0, alkalinity: 0.5, magnesium: 0.2 },
    strength: Levels { calcium: 37.0, alkalinity: 5.3, magnesium: 47.0 },
  }
  ceiling = Levels { calcium: 450.0, alkalinity: 8.5, magnesium: 1400.0 }
  salt_mix = Levels { calcium: 440.0, alkalinity: 9.0, magnesium: 1300.0 }
  offer = Offer { salt_mix, least_liters: 10.0, most_liters: 40.0, interval_days: 7 }

  plan = reef.plan(Request { tank, ceiling, offer })
  for day in plan.days {
    if day.is_change_added and day.water_change is some(change) {
      Console.print("Day {day.number}: change {change.liters.to_fixed(1)} L")
    }
  }

  if plan.days_to_target() is some(days) { Console.print("Arrived after {days} days") }
  if not plan.ends_arrived() { Console.print("The tank hasn't arrived at the end of this plan") }
}
```

```text
Day 1: change 40.0 L
Day 8: change 40.0 L
Day 15: change 40.0 L
Arrived after 16 days
```

Water is changed only for a level that's *stuck*. That means that it would still be above its ceiling after the interval's days of consumption, the salt mix is below that ceiling, and its consumption is below any cap. An added change comes after all of your listed ones, and at least the interval after the latest of either kind.

The plan takes the fewest liters that bring every stuck level to its ceiling, within your least and most. It cuts that to keep to the cap, to raise no level above its ceiling, and to let your limits dose every level back within the interval. **If that leaves less than your least, nothing is added, and the level may stay high.** A smaller least, higher ceilings or limits, a longer interval or other water may help.

### Planning again
A new plan doesn't know of your last water change, and may add one on day 1. So tell it the first day on which it may, as in `Offer { ..offer, first_day: 5 }`.
- **To keep to the interval,** give the interval, less the days since your last change, plus 1. If you change water every 7 days and last did 3 days ago, that's 5. If the interval is already over, it's 1.
- **Give at least 2 if a level has moved in the last 24 hours,** by dosing, consumption or a water change. Otherwise a change on day 1 can add a whole cap to that move.

## Limiting the milliliters a day
A pump can give only so much, and a label may name a most. A request can give `limits` for any of the three additives, and both calls obey them.

```stet
import aquarium/reef { Levels, Limits, Request, Tank }

fn main() {
  tank = Tank {
    liters: 200.0,
    tested: Levels { calcium: 420.0, alkalinity: 8.0, magnesium: 1100.0 },
    target: Levels { calcium: 420.0, alkalinity: 8.0, magnesium: 1350.0 },
    consumption: Levels { calcium: 4.0, alkalinity: 0.5, magnesium: 1.0 },
    strength: Levels { calcium: 37.0, alkalinity: 5.3, magnesium: 47.0 },
  }

  plan = reef.plan(Request { tank, limits: Limits { magnesium: 150.0 } })
  for day in plan.days {
    Console.print("Day {day.number}: {day.milliliters.magnesium.to_fixed(1)} mL of magnesium")
  }

  if plan.days_to_target() is some(days) { Console.print("At its targets after {days} days") }
  if not plan.ends_arrived() { Console.print("The tank hasn't arrived at the end of this plan") }
}
```

```text
Day 1: 150.0 mL of magnesium
Day 2: 150.0 mL of magnesium
Day 3: 150.0 mL of magnesium
Day 4: 150.0 mL of magnesium
Day 5: 150.0 mL of magnesium
Day 6: 150.0 mL of magnesium
Day 7: 150.0 mL of magnesium
Day 8: 47.9 mL of magnesium
At its targets after 8 days
```

**A limit covers the whole dose, so it should be more than the tank consumes.** One that only replaces consumption never raises a low level, and both calls refuse one that's less. Your listed changes aren't cut to suit a limit, so one of those can leave a level low for long.

## What's proved
The compiler proves these rules, from the start of day 1 to the end of the plan. They allow a millionth of a ppm or a dKH a day for rounding, or two millionths for the first rule and three for dosing back. The parts about milliliters, limits, adding just enough water and accepting a request are proved for volumes and strengths from 1e-12 to 1e12.

- In a plan from `plan`, no level moves by more than the cap in any 24 hours, if you spread the doses and time the changes as advised above. Every plan says truly which call made it.
- No dose is negative or over its limit, and a day's milliliters give the levels that it predicts.
- After a water change, each level is the blend of the two waters by volume.
- A level that's at its target gets exactly its consumption, and stays there until a water change moves it.
- Dosing never moves a level away from its target, or past it. A level stops short only for the cap, for its limit, to make room for the next morning's listed change, or because it's high and gets no dose.
- Changes are added just when and as described above, and nothing is held back to make room for one. Within the interval, every level is back at that morning's level or its target, whichever is lower, unless `max_days` comes first.
- A plan has every listed change, stops as soon as it may, and says truly when it first arrives and whether it ends arrived.
- A request is refused only for a reason that's true of it. Both calls plan every valid request whose limits cover consumption, except that `plan` refuses a listed change that really passes the cap.
- Planning never panics, given the memory for its days.

Some of that holds because it's checked on every call. A call refuses a number that's out of range, a limit below consumption, a listed change that passes the cap or a dose too large for a float. It also leaves out an added change that doesn't fit.

The proofs take consumption to be the same every day. They can't tell whether your test results are right, or whether the caps are safe for your corals.

## What's only tested
- Pouring a whole plan into a separately simulated tank gives the predicted levels, and rounding adds up to less than a millionth.
- Listing the added changes yourself gives the same plan, and so does giving limits that cover consumption and that the plan never goes over, apart from one tie that NOTES.md describes. Both are proved only for a single day, and the second not for the day before a listed change.
- Planning again as advised keeps to the interval, and adds no change that passes the cap across the two plans.
- The number of days is the distance over the daily rate, rounded up. Rounding costs no day and no change.
- Milliliters keep their precision for volumes and strengths outside the range above.
- Tests also cover the defaults, how near a target or a ceiling counts as being at it, which of several mistakes is refused first, and each refusal's sentence.
- A program that imports the package runs these examples as shown, can be released, and can plan a million days. It can ban the uncapped call, and can't edit or forge a plan.

`stet prove --thorough` and `stet test --thorough --scripts` check all of this. slow/deps.sh proves it again from a program that imports the package. NOTES.md has the finer rules.
