// Checks the water changes that a plan adds. Unless a test says otherwise, the tank has 200 L, only
// magnesium is off its target of 1350, nothing consumes it, and its ceiling is 1400.

import reef { Offer, Problem, Request, Tank, WaterChange }
import ../helpers { added, ceiling, ions, steady, with_magnesium }

const weekly = Offer {
  salt_mix: ions(420.0, 8.0, 1300.0),
  least_liters: 10.0,
  most_liters: 40.0,
  interval_days: 7,
}

fn offering(tested: F64, offer: Offer, used: F64 = 0.0) -> Request {
  Request { tank: with_magnesium(tested, used), ceiling, offer }
}

test "water is added at each interval, from the most down to the least, until the level arrives" {
  plan = reef.plan(offering(1500.0, weekly))
  expect added(plan, :magnesium)
    == [(1, 40.0, 1460.0), (8, 40.0, 1428.0), (15, 40.0, 1402.4), (22, 10.0, 1397.28)]
  expect plan.days_to_target() == 22 and plan.days.size == 22
}

test "listing the added changes gives the same days, with the changes marked as listed" {
  water_changes = [(1, 40.0), (8, 40.0), (15, 40.0), (22, 10.0)].map(
    ((day, liters)) => WaterChange { day, liters, salt_mix: weekly.salt_mix }
  )
  listed = reef.plan(Request { tank: with_magnesium(1500.0), ceiling, water_changes })
  offered = reef.plan(offering(1500.0, weekly))
  expect listed.days == offered.days.map(day => reef.Day { ..day, is_change_added: false })
  expect listed.days_to_target() == 22
}

test "a keeper who plans again three days after a change can keep to the interval" {
  request = offering(1460.0, Offer { ..weekly, first_day: 5 })
  for plan in [reef.plan(request), reef.plan_uncapped(request)] {
    expect added(plan, :magnesium) == [(5, 40.0, 1428.0), (12, 40.0, 1402.4), (19, 10.0, 1397.28)]
    expect plan.days_to_target() == 19
  }

  expect added(reef.plan(offering(1460.0, weekly)), :magnesium).map(change => change.0)
    == [1, 8, 15]
}

test "a first day after max_days adds nothing, and doesn't lengthen a plan" {
  late = Offer { ..weekly, first_day: each(366, Int.max_value()) }
  plan = reef.plan(offering(1460.0, late))
  expect added(plan, :magnesium).is_empty()
    and plan.days.size == 365
    and plan.days_to_target() is none
  expect reef.plan(offering(1460.0, late, used: 2.0)).days.size == 30

  last = reef.plan(offering(1460.0, Offer { ..weekly, first_day: 365 }))
  expect added(last, :magnesium) == [(365, 40.0, 1428.0)]
}

test "on the first day, a change still needs room under the cap" {
  salt_mix = ions(420.0, 12.0, 1300.0)
  var request =
    offering(1500.0, Offer { ..weekly, salt_mix, most_liters: 50.0, first_day: 2 }, used: 1.0)
  request.tank.target.alkalinity = 9.0
  request.ceiling = ions(450.0, 9.5, 1400.0)
  plan = reef.plan(request)
  expect plan.days[0].end.alkalinity == 9.0 and plan.days_to_target() == 20
  expect added(plan, :magnesium).map(change => (change.0, change.1))
    == [(3, 33.333333), (10, 33.333333), (17, 33.333333)]
}

test "a change waits for both the first day and the interval after a listed one" {
  (first_day, expected) = each((2, 9), (9, 9), (10, 10))
  var request = offering(1500.0, Offer { ..weekly, first_day })
  request.water_changes.push(WaterChange { day: 2, liters: 40.0, salt_mix: weekly.salt_mix })
  expect added(reef.plan(request), :magnesium)[0].0 == expected
}

test "a salt mix that isn't below the ceiling is no use" {
  plan = reef.plan(offering(1500.0, Offer { ..weekly, salt_mix: ions(420.0, 8.0, 1400.0) }))
  expect added(plan, :magnesium).is_empty()
    and plan.days.size == 365
    and plan.days_to_target() is none
}

test "a change is cut to the cap, less what the level fell on the day before" {
  plan = reef.plan(offering(1556.0, Offer { ..weekly, most_liters: 100.0 }, used: 1.0))
  expect added(plan, :magnesium)
    == [(1, 39.0625, 1506.0), (8, 49.0, 1451.0), (15, 61.111111, 1400.0)]
  expect plan.days[0].milliliters.magnesium == 4.0
  expect plan.days[6].start.magnesium == 1501.0 and plan.days[6].end.magnesium == 1500.0
  expect plan.days[14].start.magnesium == 1444.0 and plan.days[14].end.magnesium == 1399.0
  expect plan.days_to_target() == 15 and plan.days.size == 15
}

test "a level that consumption brings down within the interval isn't stuck" {
  waiting = reef.plan(offering(1414.0, weekly, used: 2.0))
  expect added(waiting, :magnesium).is_empty() and waiting.days_to_target() == 7

  stuck = reef.plan(offering(1415.0, weekly, used: 2.0))
  expect added(stuck, :magnesium) == [(1, 26.086957, 1400.0)]
  expect stuck.days_to_target() == 1 and stuck.days[0].end.magnesium == 1398.0
}

test "a change is cut to another ion's ceiling, and exactly the least is enough" {
  rich = Offer { ..weekly, salt_mix: ions(420.0, 12.0, 1250.0) }
  plan = reef.plan(offering(1450.0, rich))
  expect added(plan, :magnesium) == [(1, 25.0, 1425.0), (8, 25.0, 1403.125), (15, 10.0, 1395.46875)]
  expect [0, 7].all(at => plan.days[at].before_dosing.alkalinity == 8.5)
  expect plan.days_to_target() == 15

  exact = reef.plan(offering(1450.0, Offer { ..rich, least_liters: 25.0 }))
  expect added(exact, :magnesium)
    == [(1, 25.0, 1425.0), (8, 25.0, 1403.125), (15, 25.0, 1383.984375)]

  too_much = reef.plan(offering(1450.0, Offer { ..rich, least_liters: 30.0 }))
  expect added(too_much, :magnesium).is_empty() and too_much.days_to_target() is none
}

test "nothing is held back for an added change, which waits for a morning with room" {
  var request = offering(1500.0, Offer { ..weekly, interval_days: 2 })
  request.tank.tested.alkalinity = 4.0
  plan = reef.plan(request)
  expect plan.days[..4].map(day => day.end.alkalinity.round_to(9)) == [5.0, 6.0, 7.0, 8.0]
  expect added(plan, :magnesium)
    == [(1, 40.0, 1460.0), (5, 40.0, 1428.0), (7, 40.0, 1402.4), (9, 10.0, 1397.28)]
  expect plan.days_to_target() == 9
}

test "changes are added after the listed ones, and the uncapped call doesn't cut them to the cap" {
  var request = offering(1500.0, Offer { ..weekly, most_liters: 100.0, interval_days: 3 })
  request.water_changes.push(WaterChange { day: 4, liters: 40.0, salt_mix: weekly.salt_mix })
  plan = reef.plan(request)
  expect plan.days[3].water_change is not none and not plan.days[3].is_change_added
  expect added(plan, :magnesium) == [(7, 62.5, 1410.0), (10, 18.181818, 1400.0)]
  expect plan.days_to_target() == 10

  uncapped = reef.plan_uncapped(request)
  expect added(uncapped, :magnesium) == [(7, 75.0, 1400.0)] and uncapped.days_to_target() == 7
}

test "high alkalinity is brought down a cap at a time, or sooner by the uncapped call" {
  tank = Tank { ..steady, tested: ions(420.0, 11.0, 1350.0), consumption: ions(4.0, 0.0, 1.0) }
  salt_mix = ions(420.0, 7.0, 1350.0)
  offer = Offer { salt_mix, least_liters: 10.0, most_liters: 100.0, interval_days: 3 }
  plan = reef.plan(Request { tank, ceiling, offer })
  expect added(plan, :alkalinity) == [(1, 50.0, 10.0), (4, 66.666667, 9.0), (7, 50.0, 8.5)]
  expect plan.days_to_target() == 7

  uncapped = reef.plan_uncapped(Request { tank, ceiling, offer })
  expect added(uncapped, :alkalinity) == [(1, 100.0, 9.0), (4, 50.0, 8.5)]
  expect uncapped.days_to_target() == 4
}

test "with no ceilings, water is changed down to the target" {
  offer = Offer { ..weekly, most_liters: 100.0 }
  plan = reef.plan(Request { tank: with_magnesium(1380.0), offer })
  expect added(plan, :magnesium) == [(1, 75.0, 1350.0)] and plan.days_to_target() == 1
}

test "one change serves two stuck levels, and a level that it takes too low is dosed back" {
  var request = offering(1410.0, Offer { ..weekly, salt_mix: ions(400.0, 4.0, 1300.0) })
  request.tank.tested.calcium = 462.5
  request.tank.consumption.calcium = 0.0
  plan = reef.plan(request)
  expect added(plan, :magnesium) == [(1, 40.0, 1388.0)] and plan.days_to_target() == 1
  expect plan.days[0].before_dosing == ions(450.0, 7.2, 1388.0)
  expect plan.days[0].end == ions(450.0, 8.0, 1388.0)
}

test "a level that's consumed as fast as its cap isn't stuck, unless there's no cap" {
  request = offering(1500.0, Offer { ..weekly, most_liters: 100.0 }, used: 5.0)
  expect added(reef.plan(request, ions(20.0, 1.0, 5.0)), :magnesium).is_empty()

  fast = offering(2000.0, weekly, used: 50.0)
  expect added(reef.plan(fast), :magnesium).is_empty()
  expect added(reef.plan_uncapped(fast), :magnesium) == [(1, 40.0, 1860.0)]
}

test "no change raises a level that's above its ceiling, even in an uncapped plan" {
  var request = offering(1500.0, Offer { ..weekly, salt_mix: ions(471.0, 8.0, 1300.0) })
  request.tank.tested.calcium = 470.0
  request.tank.consumption.calcium = 0.0
  expect added(reef.plan(request), :magnesium).is_empty()
    and added(reef.plan_uncapped(request), :magnesium).is_empty()

  request.tank.tested.calcium = 471.0
  expect added(reef.plan(request), :magnesium).size == 4
}

test "a listed change of no water still starts an interval, which may be of any length" {
  var request = offering(1500.0, weekly)
  request.water_changes.push(WaterChange { day: 2, liters: 0.0, salt_mix: weekly.salt_mix })
  expect added(reef.plan(request), :magnesium)[0].0 == 9

  request.offer = Offer { ..weekly, interval_days: Int.max_value() }
  expect added(reef.plan(request), :magnesium).is_empty()
  expect added(reef.plan(Request { ..request, water_changes: [] }), :magnesium)
    == [(1, 40.0, 1460.0)]
}

test "rounding doesn't leave a level above its ceiling, or make one look stuck" {
  tenths = each(1..200)
  tested = F64(14_000 + 7 * tenths) / 10.0
  offer = Offer { ..weekly, least_liters: 0.001, most_liters: 200.0 }
  plan = reef.plan_uncapped(offering(tested, offer))
  expect added(plan, :magnesium).size == 1
    and plan.days.map(day => day.end.magnesium.round_to(9)) == [1400.0]

  waiting = reef.plan(offering(tested, offer, used: F64(tenths) / 10.0))
  expect added(waiting, :magnesium).is_empty() and waiting.days_to_target() == 7
}

test "rounding doesn't rule out a least that fits exactly, under a cap or a ceiling" {
  liters = each(2..100)
  only = Offer { ..weekly, least_liters: F64(liters), most_liters: F64(liters) }

  // Each liter lowers magnesium by 0.505 ppm.
  cap = ions(20.0, 1.0, F64(liters * 505) / 1000.0)
  expect reef.plan(offering(1401.0, only), cap).days[0].is_change_added

  // Each liter of this raises alkalinity by 0.0215 dKH.
  var request = offering(1401.0, Offer { ..only, salt_mix: ions(420.0, 12.3, 1300.0) })
  request.ceiling = ions(450.0, F64(80_000 + liters * 215) / 10_000.0, 1400.0)
  request.tank.consumption.alkalinity = 0.0
  plan = reef.plan_uncapped(request)
  expect plan.days[0].is_change_added and plan.days_to_target() == 1
}

test "rounding doesn't make room for a tiny change on a morning that has none" {
  // From day 2, dosing uses alkalinity's whole cap.
  var request = offering(1500.0, Offer { ..weekly, least_liters: 1e-300, interval_days: 2 })
  request.tank.tested.alkalinity = F64(each(10..50)) / 10.0
  plan = reef.plan(request, ions(20.0, each(0.1, 0.3, 0.7), 50.0))
  expect plan.days[0].is_change_added and not plan.days[1..4].any(day => day.is_change_added)
}

test "nor does it make room under a ceiling that a level has only just come down to" {
  offer = Offer { ..weekly, salt_mix: ions(420.0, 12.0, 1300.0), least_liters: 1e-300 }
  (days, hundredths) = (each(1..10), each(1..30))
  var request = offering(1500.0, offer)
  request.tank.tested.alkalinity = F64(850 + days * hundredths) / 100.0
  request.tank.consumption.alkalinity = F64(hundredths) / 100.0
  expect added(reef.plan(request), :magnesium)[0].0 == days + 2
}

test "a salt mix that matches a level but for rounding isn't held up by it" {
  // Ten steps of 0.1 end just under 8, having used the whole cap, and are still going up.
  var request = offering(1500.0, Offer { ..weekly, interval_days: 10 })
  request.tank.tested.alkalinity = 7.0
  request.tank.target.alkalinity = 8.5
  expect added(reef.plan(request, ions(20.0, 0.1, 50.0)), :magnesium)[1].0 == 11
}

test "a tank too small for a float to measure part of it isn't given a change that passes the cap" {
  size = 5e-324
  var request = offering(1556.0, Offer { ..weekly, least_liters: size, most_liters: size })
  request.tank.liters = size
  expect added(reef.plan(request), :magnesium).is_empty()
  expect reef.plan_uncapped(request).days[0].before_dosing.magnesium == 1300.0
}

test "both calls refuse a bad offer, even when no level is high" {
  (offer, expected) = each(
    (Offer { ..weekly, least_liters: 0.0 }, Problem.bad_offer_least),
    (Offer { ..weekly, least_liters: F64.nan() }, Problem.bad_offer_least),
    (Offer { ..weekly, least_liters: 50.0 }, Problem.bad_offer_most),
    (Offer { ..weekly, most_liters: 201.0 }, Problem.bad_offer_most),
    (Offer { ..weekly, most_liters: F64.nan() }, Problem.bad_offer_most),
    (Offer { ..weekly, interval_days: 0 }, Problem.bad_offer_interval),
    (Offer { ..weekly, first_day: 0 }, Problem.bad_offer_first_day),
    (Offer { ..weekly, first_day: Int.min_value() }, Problem.bad_offer_first_day),
    (Offer { ..weekly, salt_mix: ions(-1.0, 8.0, 1300.0) }, Problem.bad_offer_salt_mix(:calcium)),
    (Offer { ..weekly, salt_mix: ions(420.0, 8.0, 2e6) }, Problem.bad_offer_salt_mix(:magnesium)),
  )
  request = Request { tank: steady, offer }
  expect reef.plan(request) fails problem and problem == expected
  expect reef.plan_uncapped(request) fails blamed and blamed == expected
}

test "an offer at the ends of its ranges is accepted, and isn't used when no level is high" {
  salt_mix = ions(0.0, 1e6, 0.0)
  offer = Offer { salt_mix, least_liters: 200.0, most_liters: 200.0, interval_days: 1 }
  request = Request { tank: steady, min_days: 3 }
  expect reef.plan(Request { ..request, offer }).days == reef.plan(request).days
  expect reef.plan_uncapped(Request { ..request, offer }).days == reef.plan(request).days
}
