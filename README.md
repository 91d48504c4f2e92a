# reef

A Stet package that plans a reef tank's daily doses of calcium, alkalinity and magnesium. It moves each level toward its target, replaces what the corals use, allows for water changes, adds them to bring a high level down if you offer the water, keeps to any limits on the milliliters a day, and says how many days that takes. No level moves by more than its cap in any 24 hours of a plan: **20 ppm of calcium, 1 dKH of alkalinity and 50 ppm of magnesium.**

## Using it
Add it to your program with `stet add PATH/TO/THIS/FOLDER aquarium/reef`.

```stet
import aquarium/reef { Levels, Request, Tank, WaterChange }

fn main() {
  tank = Tank {
    liters: 200.0,
    tested: Levels { calcium: 380.0, alkalinity: 6.2, magnesium: 1180.0 },
    target: Levels { calcium: 430.0, alkalinity: 8.5, magnesium: 1350.0 },
    consumption: Levels { calcium: 4.0, alkalinity: 0.5, magnesium: 1.0 },
    strength: Levels { calcium: 37.0, alkalinity: 5.3, magnesium: 47.0 },
  }
  salt_mix = Levels { calcium: 440.0, alkalinity: 9.0, magnesium: 1320.0 }
  change = WaterChange { day: 3, liters: 30.0, salt_mix }

  plan = reef.plan(Request { tank, water_changes: [change] })
  for day in plan.days {
    Console.print("Day {day.number}: {day.milliliters.alkalinity.to_fixed(1)} mL of alkalinity")
  }

  if plan.days_to_target() is some(days) { Console.print("At its targets after {days} days") }
  if not plan.ends_arrived() { Console.print("The tank hasn't arrived at the end of this plan") }
}
```

Calcium and magnesium are in ppm, and alkalinity is in dKH. An additive's `strength` is how far 1 mL raises 1 liter, so a bottle that says "1 mL raises 100 L by 0.37 ppm" has a strength of 37. Make a water change at the start of its day, and **spread each dose over the day**, since it includes what the corals will use.

On the day before a listed water change, a level may be held back, so that the day's move and the change together keep to the cap. **The plan knows nothing of the 24 hours before day 1.** If you've just dosed or changed water, allow for that yourself. With an offer, see [Planning again](#planning-again).

| Call | What it does |
|-|-|
| `plan(request)` | Plans until the listed water changes are over and the tank has arrived. The request's `min_days` (1) and `max_days` (365) bound the schedule's length. |
| `plan(request, reef.daily_cap / 2)` | Plans under a lower cap. A higher one is refused. |
| `plan_uncapped(request)` | Corrects a crash by raising each low level to its target in one day, or as fast as its limit allows. It lifts the cap from all three ions, on every day of the plan. A program can ban it, with `nobody may use aquarium/reef.plan_uncapped` in its limits. |
| `plan.days` | Has each day's doses in `milliliters`, and its levels at the `start`, `before_dosing` and at the `end`. A day's `water_change` gives its liters, and `is_change_added` says whether the plan added it or you listed it. |
| `plan.days_to_target()` | Says when all three levels have first arrived, each from its target up to its ceiling, or none if that's not within `max_days`. `days_to_target_of(ion)` says it for one. A later water change may move them off again. |
| `plan.ends_arrived()` | Says whether all three have arrived at the end of the last day, or in the test results if the plan has no days. |
| `plan.pace` | Is `:capped(cap)` or `:uncapped`, by which call made the plan. |
| `plan.limits` | Has the limits that it keeps to. |

Both planning calls may fail with a `Problem`, which prints as a sentence. Both refuse a target above 800 ppm of calcium, 20 dKH of alkalinity or 2,500 ppm of magnesium, and a ceiling that's above those limits or below its target. `plan` refuses a listed water change that would pass the cap by itself. A level is held still at most to make room for one, and only if the change goes the same way. demo/main.stet prints two whole schedules: build it with `stet build demo/main.stet -o tmp/demo`, and run `tmp/demo`.

## Bringing a high level down
No additive lowers a level. A request can give a `ceiling`, the highest levels that you're content with, and an `offer` of water that the plan may change for you.

```stet
import aquarium/reef { Levels, Offer, Request, Tank }

fn main() {
  tank = Tank {
    liters: 200.0,
    tested: Levels { calcium: 420.0, alkalinity: 8.0, magnesium: 1500.0 },
    target: Levels { calcium: 420.0, alkalinity: 8.0, magnesium: 1350.0 },
    consumption: Levels { calcium: 4.0, alkalinity: 0.5, magnesium: 0.2 },
    strength: Levels { calcium: 37.0, alkalinity: 5.3, magnesium: 47.0 },
  }
  ceiling = Levels { calcium: 450.0, alkalinity: 8.5, magnesium: 1400.0 }
  salt_mix = Levels { calcium: 440.0, alkalinity: 9.0, magnesium: 1300.0 }
  offer = Offer { salt_mix, least_liters: 10.0, most_liters: 40.0, interval_days: 7 }

  plan = reef.plan(Request { tank, ceiling, offer })
  for day in plan.days {
    if day.is_change_added and day.water_change is some(change) {
      Console.print("Day {day.number}: change {change.liters.to_fixed(1)} L")
    }
  }

  if plan.days_to_target() is some(days) { Console.print("Arrived after {days} days") }
  if not plan.ends_arrived() { Console.print("The tank hasn't arrived at the end of this plan") }
}
```

A level has **arrived** when it's from its target up to its ceiling. With no `ceiling`, the ceilings are the targets. Dosing aims at the target either way.

Water is changed only for a level that's **stuck**: it would still be above its ceiling after the interval's days of consumption, the salt mix is below that ceiling, and its consumption is below any cap. The plan takes the fewest liters that bring every stuck level to its ceiling, within your least and most, and cuts that to what the cap, the ceilings and any limits allow. An added change comes after all of your listed ones, at least the interval after the latest of either kind, and no sooner than the offer's `first_day`. It may take a level below its target, but no lower than its *floor*. That's the lowest from which its limit can dose it **back** within the interval's days, counting the change's own. "Back" is to that morning's level or the target, whichever is lower. Your listed changes aren't cut, so one of those can leave a level low for longer.

**A level may stay high in spite of an offer,** if:
- The salt mix isn't below that level's ceiling, so it can't get it there.
- Even your least would raise another level above its ceiling, or further above it. With no ceilings, that's any level that's at its target and lower than the salt mix. Give it a higher ceiling, or offer other water.
- Even your least would pass the cap for one of the three ions, counting what it moved on the day before. Nothing is held back to make room, so the plan looks again each morning. Offer a smaller least.
- Even your least would take another level, or this one, lower than its limit can dose back within the interval. A limit that only replaces consumption doses nothing back. Offer a smaller least, a longer interval or richer water, or raise the limit.
- Consumption will bring it down within the interval, or is already as fast as the cap allows.
- Your listed changes, the first day, the interval and your most leave too little water before `max_days`.

### Planning again
A new plan knows nothing of your last water change, and may add one on day 1. So tell it the `first_day` on which it may, as in `Offer { ..offer, first_day: 5 }`.
- **To keep to the interval,** give the interval, less the days since your last change, plus 1. If you change water every 7 days and last did 3 days ago, that's 5. If the interval is already over, it's 1.
- **Give at least 2 if a level has moved in the last 24 hours,** by dosing, consumption or a water change. Otherwise a change on day 1 can add a whole cap to that move.

It's 1 unless you give it, and both calls refuse one below 1. One after `max_days` adds nothing. The other rules still apply from that day on, so the first change may come later. It doesn't affect your listed changes.

## Limiting the milliliters a day
A pump can give only so much, and a label may name a most. A request can give `limits` for any of the three additives, and both calls obey them.

```stet
import aquarium/reef { Levels, Limits, Request, Tank }

fn main() {
  tank = Tank {
    liters: 200.0,
    tested: Levels { calcium: 420.0, alkalinity: 8.0, magnesium: 1100.0 },
    target: Levels { calcium: 420.0, alkalinity: 8.0, magnesium: 1350.0 },
    consumption: Levels { calcium: 4.0, alkalinity: 0.5, magnesium: 1.0 },
    strength: Levels { calcium: 37.0, alkalinity: 5.3, magnesium: 47.0 },
  }

  plan = reef.plan(Request { tank, limits: Limits { magnesium: 150.0 } })
  for day in plan.days {
    Console.print("Day {day.number}: {day.milliliters.magnesium.to_fixed(1)} mL of magnesium")
  }

  if plan.days_to_target() is some(days) { Console.print("At its targets after {days} days") }
  if not plan.ends_arrived() { Console.print("The tank hasn't arrived at the end of this plan") }
}
```

With no limit, that tank gets 217 mL a day for 5 days. With this one it gets 150 mL a day, and less on the last, and takes 8. The other additives aren't cut to match. The levels, the numbers of days and the water changes all go by the limited doses. A limit must be a finite number above 0.

**A limit covers the whole dose, so it should be more than the tank consumes.** One that only replaces consumption never raises a low level. Both calls refuse one that's less, as `:limit_too_low(ion)`, even if the level is high for now.

## What's proved
Levels are floats, so the rules marked ~ allow a millionth of a ppm or a dKH for rounding. A *realistic* tank has a volume and strengths from 1e-12 to 1e12.

**The cap**
- In a plan from `plan`, an ion's levels at the start of a day, before dosing and at its end are all within the cap of each other (~). That cap is the one that was asked for, and is never above 20 ppm, 1 dKH or 50 ppm.
- So are its levels before one day's dosing, at that day's end and just after the next morning's water change (~).
- So if each dose is spread evenly over its day, any two moments of that plan that are up to 24 hours apart have levels within the cap of each other, allowing two millionths for rounding. Changes on consecutive days count as 24 hours apart, and don't share a cap.
- A plan's pace says which call made it.
- In a plan from `plan_uncapped`, no level ends a day below its target unless it gets its limit, and none is held back for a water change.

**Doses and levels**
- No dose is negative or infinite.
- Each water change is on its day, and the level before dosing is then the blend of the two waters by volume (~). It's never outside the two, so a salt mix that matches the tank leaves it exactly as it was.
- An ion that's at its target before dosing gets a `dose` of exactly its daily consumption. Once there, it stays exactly at its target on that dose, until a water change brings in a different level. So a tank that tests at its targets gets exactly its consumption on every day of the plan, if the salt mixes of its listed changes match it, whatever water is offered.
- Each day starts where the last one ended, and ends at the level that its dose and the consumption give (~). The milliliters are the dose times the volume, over the strength, and in a realistic tank, pouring them gives that dose (~).
- Dosing never takes a level away from its target, or past it. A day ends short of the target only if the level is high and gets no dose, or it's low and gets its limit, or it has moved a whole cap toward the target (~). That move counts from the start of the day or from just after its water change, so a change that goes the wrong way can cancel a day's progress.
- The one exception is the day before a listed water change, in a capped plan. A level may then stop short if its move and the change come to at least a whole cap in the target's direction (~), and going on to the target would pass the cap.

**Limits**
- The rules above hold for every plan, whatever its limits.
- In a realistic tank, no plan has a limit below what the tank consumes, allowing the milliliters that would raise the level by a millionth.
- In a realistic tank, no day of a plan from either call has more of an additive than its limit, and a day that "gets its limit" has no less. For rounding, both allow the milliliters that would raise the level by a millionth.
- Limits that cover consumption, and that a plan never goes over, change nothing. That's proved only for one day at a time, in a realistic tank: from the same levels and water change, the day gets exactly the same doses and ends at the same levels. The day before a listed change, and the choice of added changes, are only tested.

**Added changes**
- The rules above cover added changes as well as listed ones. A change is marked as added just when it wasn't listed.
- One is added only for a level that's stuck by more than a ten-millionth. It's of the offered salt mix and within the offered sizes, on or after the first day, after all of the listed changes, and at least the interval after every earlier change in the plan.
- Every level is back by the end of the interval's last day, allowing three millionths for each of its days. A schedule that stops sooner has arrived, or has run to `max_days`.
- It's never refused, and it leaves no level under its floor (~). It raises no level above its ceiling, and doesn't raise one that's already above it (~).
- In a realistic tank, it's either the least that was offered, or no more than some stuck level needs (~). It brings every stuck level to its ceiling, unless it's the most that was offered or it takes an ion to its cap, its ceiling or its floor (~).
- In a realistic tank, if a level is stuck on a morning when a change is allowed, one is added, unless even the least would take an ion to its cap, its ceiling or its floor, or beyond (~).
- Nothing is held back for an added change. If you listed that change yourself, the day before it would be planned exactly the same.

**The number of days**
- A schedule covers `min_days` and every listed water change, and then stops as soon as the tank has arrived, or at `max_days`.
- The number of days that's reported is the first on which the schedule has arrived.
- A plan says that it ends arrived just when all three levels have, after its last day or in the test results if it has none.

**Refusals**
- Both calls refuse an invalid request, and `plan` refuses a cap that's out of range. Such a refusal names a number or a day that's really wrong.
- No plan has a target above 800 ppm of calcium, 20 dKH of alkalinity or 2,500 ppm of magnesium. A target from 0 up to and including its limit is valid. A ceiling is valid just when it's from its target up to that limit.
- An additive is refused as too weak only if 1 ppm or 1 dKH would take over 1e50 mL of it.
- In a realistic tank, a limit is refused as too low only if it's less than the tank consumes. If the request is otherwise valid, and so is its cap, both calls always give that refusal for a limit that's short by more than rounding, whatever its water changes would do.
- `plan_uncapped` accepts every valid request for a realistic tank, if each limit covers what's consumed.
- So does `plan`, under any cap that's in range, unless it refuses a listed water change.
- A listed change is refused only if it would move the ion by more than the cap, from where the earlier days leave it (~). That proof doesn't hold the earlier days to your limits, so it's only tested that a change is judged by the limited doses.
- No listed change is refused if each would keep to the cap whether the tank were at its test results, at its targets or at any listed salt mix. That's for a realistic tank whose limits cover what's consumed.
- Planning never panics, given the memory for its days.

### Where the proofs stop
- The cap is proved from the start of day 1 to the end of the last day, for water changes that are made at the same time of day and doses that are spread evenly. A dose that's poured all at once can pass it.
- Each ~ is for one day, and rounding can add up over many. In the tests it stays under a millionth for a whole plan.
- A high level that nothing consumes may never arrive, and the schedule then runs to `max_days`. Each day takes about 180 bytes, so don't use a huge `max_days` to mean "no limit".
- In a tank that isn't realistic, it's only tested that the milliliters keep their precision.
- The proofs are about the tank that NOTES.md describes, whose consumption is the same every day. They can't tell whether the test results are right, or the caps are safe for your corals.

## What's checked on every call
The request's numbers, each listed water change's swing, and that each limit covers consumption and each dose fits in a float. The rules above hold for those because the call refuses to plan otherwise. Each added change is checked against the cap, the ceilings and the floors too, and is left out if it doesn't fit.

## What's only tested
- That a keeper who pours the planned milliliters, day after day, gets the predicted levels, and no swing over the cap in any 24 hours. That's compared with a separate simulation of the tank, on generated requests.
- That listing the added changes, and offering nothing, gives exactly the same levels, doses and number of days for the whole plan. That's tried on generated requests, whose added changes are also compared with a search.
- That limits which cover consumption, and which a plan never goes over, change nothing in the whole plan. That's tried on generated requests, and is exact but for one tie: a limit that matches, to within rounding, the dose of a day that's held back. The plan may then differ by rounding.
- That planning again, with the first day that's advised above, keeps to the interval and adds no change that passes the cap across the two plans.
- That a listed change is accepted or refused by the levels that the limited doses give.
- That rounding costs no day and no change, such as when exactly the least fits.
- That the number of days is the distance to the target over the daily rate, rounded up.
- The defaults for `min_days`, `max_days`, `first_day` and the cap, how near to its target or its ceiling counts as being at it, each `Problem`'s sentence, and what the demo prints.
- From a program that adds this package, by the scripts in test/: that the examples above run and can be released with either call, that each says when its plan doesn't end arrived, that `plan_uncapped` can be banned and has to be named in a `uses` list, that the compiler refuses to relabel, edit or forge a plan, and that a million days with listed or added water changes, or under a limit, can be planned.

`stet prove --thorough` and `stet test --thorough --scripts` check all of this.
