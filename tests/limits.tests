// Checks the limits on each additive. Unless a test says otherwise, the tank is the steady one,
// where 1 ppm of calcium takes 5 mL, 1 dKH takes 40 mL and 1 ppm of magnesium takes 4 mL.

import reef { Ion, Limits, Offer, Request, Tank, WaterChange }
import ../helpers { added, ceiling, ions, rows, steady, with_magnesium }

fn with_alkalinity(tested: F64, used: F64 = 0.5) -> Tank {
  Tank { ..steady, tested: ions(420.0, tested, 1350.0), consumption: ions(4.0, used, 1.0) }
}

test "a day that would take more than the limit gets the limit, and the others aren't cut" {
  tank = with_magnesium(1260.0, used: 1.0)
  plan = reef.plan(Request { tank, limits: Limits { magnesium: 104.0 } })
  expect rows(plan, :magnesium) == [
    (1260.0, 104.0, 1285.0),
    (1285.0, 104.0, 1310.0),
    (1310.0, 104.0, 1335.0),
    (1335.0, 64.0, 1350.0),
  ]
  expect plan.days_to_target() == 4 and plan.limits == Limits { magnesium: 104.0 }
  expect plan.days.all(
    day => day.milliliters.calcium == 20.0 and day.milliliters.alkalinity == 20.0
  )
}

test "exactly the limit is allowed, and changes nothing" {
  tank = with_magnesium(1260.0, used: 1.0)
  plan = reef.plan(Request { tank, limits: Limits { magnesium: 204.0 } })
  expect rows(plan, :magnesium) == [(1260.0, 204.0, 1310.0), (1310.0, 164.0, 1350.0)]
  expect plan.days_to_target() == 2 and plan.days == reef.plan(Request { tank }).days
}

test "each additive has its own limit" {
  tank = Tank { ..steady, tested: ions(390.0, 8.0, 1350.0) }
  limits = Limits { calcium: 70.0, alkalinity: 100.0, magnesium: 100.0 }
  plan = reef.plan(Request { tank, limits })
  expect plan.days.all(
    day => day.milliliters == reef.Milliliters { calcium: 70, alkalinity: 20, magnesium: 4 }
  )
  expect plan.days.map(day => day.end.calcium) == [400.0, 410.0, 420.0]
  expect plan.days_to_target() == 3
}

test "a lower cap may hold one additive while a limit holds another" {
  tank = Tank { ..steady, tested: ions(390.0, 7.0, 1350.0) }
  limits = Limits { calcium: 100.0, alkalinity: 30.0 }
  plan = reef.plan(Request { tank, limits }, ions(10.0, 0.5, 25.0))
  expect plan.days.map(day => day.milliliters.calcium) == [70.0, 70.0, 70.0, 20.0]
  expect plan.days_to_target_of(:calcium) == 3
  expect rows(plan, :alkalinity)
    == [(7.0, 30.0, 7.25), (7.25, 30.0, 7.5), (7.5, 30.0, 7.75), (7.75, 30.0, 8.0)]
}

test "the uncapped call lifts the cap, and obeys the limits" {
  tank = Tank { ..steady, tested: ions(420.0, 5.0, 1100.0) }
  plan = reef.plan_uncapped(Request { tank, limits: Limits { magnesium: 404.0 } })
  expect plan.days[0].milliliters.alkalinity == 140.0 and plan.days_to_target_of(:alkalinity) == 1
  expect rows(plan, :magnesium)
    == [(1100.0, 404.0, 1200.0), (1200.0, 404.0, 1300.0), (1300.0, 204.0, 1350.0)]
  expect plan.days_to_target() == 3 and plan.pace == :uncapped
}

test "rounding doesn't cost a day under a limit" {
  request = Request { tank: with_alkalinity(7.0), limits: Limits { alkalinity: 24.0 } }
  plan = reef.plan(request)
  expect rows(plan, :alkalinity)
    == List.filled_by(10, at => (F64(70 + at) / 10.0, 24.0, F64(71 + at) / 10.0))
  expect plan.days_to_target() == 10

  short = reef.plan(Request { ..request, max_days: 9 })
  expect rows(short, :alkalinity).last() == (7.8, 24.0, 7.9) and short.days_to_target() is none
}

test "nor does it for any number of days at any rate" {
  (days, hundredths) = (each(1, 7, 100, 365), each(1..60))
  tank = with_magnesium(F64(135_000 - days * hundredths) / 100.0, used: 1.3)
  request = Request { tank, limits: Limits { magnesium: F64(4 * (130 + hundredths)) / 100.0 } }
  expect reef.plan(request).days_to_target() == days
  expect reef.plan_uncapped(request).days_to_target() == days
}

test "a rise that's only just over the limit is cut too, and still arrives" {
  tank = with_alkalinity(7.99899991, used: 0.0)
  plan = reef.plan(Request { tank, limits: Limits { alkalinity: 0.04 } })
  expect rows(plan, :alkalinity) == [(7.99899991, 0.04, 8.0)] and plan.days_to_target() == 1
}

test "a limited level is still held back for a listed change" {
  change = WaterChange { day: 3, liters: 40.0, salt_mix: ions(420.0, 10.5, 1350.0) }
  limits = Limits { alkalinity: 40.0 }
  plan = reef.plan(Request { tank: with_alkalinity(6.0), water_changes: [change], limits })
  expect rows(plan, :alkalinity)
    == [(6.0, 40.0, 6.5), (6.5, 30.0, 6.75), (7.5, 30.0, 7.75), (7.75, 30.0, 8.0)]
  expect plan.days_to_target() == 4
}

test "a listed change is judged by the levels that the limited doses give" {
  change = WaterChange { day: 3, liters: 100.0, salt_mix: ions(420.0, 8.5, 1350.0) }
  request = Request { tank: with_alkalinity(6.0), water_changes: [change] }
  expect reef.plan(request).days_to_target() == 3
  expect reef.plan(Request {
    ..request,
    limits: Limits { alkalinity: 24.0 },
  }) fails :change_exceeds_cap(3, :alkalinity)
}

test "a level that an added change takes too low is dosed back within its limit" {
  salt_mix = ions(420.0, 6.0, 1300.0)
  offer = Offer { salt_mix, least_liters: 10.0, most_liters: 40.0, interval_days: 7 }
  request = Request { tank: with_magnesium(1425.0, used: 1.0), ceiling, offer }
  plan = reef.plan(Request { ..request, limits: Limits { alkalinity: 28.0 } })
  expect plan.days[0].is_change_added and plan.days[0].water_change?.liters == 40.0
  expect plan.days[0].before_dosing.alkalinity == 7.6
  expect rows(plan, :alkalinity) == [(7.6, 28.0, 7.8), (7.8, 28.0, 8.0)]
  expect plan.days_to_target() == 2

  free = reef.plan(request)
  expect rows(free, :alkalinity) == [(7.6, 36.0, 8.0)] and free.days_to_target() == 1
}

test "a limit of just what's consumed holds a low level still" {
  plan = reef.plan(Request { tank: with_alkalinity(7.0), limits: Limits { alkalinity: 20.0 } })
  expect rows(plan, :alkalinity) == List.filled(365, (7.0, 20.0, 7.0))
  expect plan.days_to_target() is none
}

test "the largest limit is as good as none, even for a tank too small to take any milliliters" {
  tank = Tank { ..with_alkalinity(5.0), liters: each(200.0, 5e-324) }
  limits = Limits { alkalinity: F64.max_value() }
  expect reef.plan(Request { tank, limits }).days == reef.plan(Request { tank }).days
}

test "both calls refuse a limit that can't hold a level at its target, or raise a low one" {
  request = Request { tank: with_alkalinity(each(8.0, 7.0)), limits: Limits { alkalinity: 19.999 } }
  expect reef.plan(request) fails :limit_too_low(:alkalinity)
  expect reef.plan_uncapped(request) fails :limit_too_low(:alkalinity)
}

test "both calls refuse a limit that can't keep up, even if the tank has arrived" {
  limits = Limits { alkalinity: each(4.0, 19.9) }
  request = Request { tank: with_alkalinity(8.4), ceiling, limits }
  expect reef.plan(request) fails :limit_too_low(:alkalinity)
  expect reef.plan_uncapped(request) fails :limit_too_low(:alkalinity)

  enough = reef.plan(Request { ..request, limits: Limits { alkalinity: 20.0 } })
  expect rows(enough, :alkalinity) == [(8.4, 4.0, 8.0)] and enough.days_to_target() == 0
}

test "such a limit is refused before a water change is judged against the cap" {
  change = WaterChange { day: each(3, 1), liters: 100.0, salt_mix: ions(420.0, 6.0, 1350.0) }
  limits = Limits { alkalinity: 10.0 }
  request = Request { tank: with_alkalinity(10.0), water_changes: [change], ceiling, limits }
  expect reef.plan(request) fails :limit_too_low(:alkalinity)
  expect reef.plan_uncapped(request) fails :limit_too_low(:alkalinity)

  enough = Request { ..request, limits: Limits { alkalinity: 20.0 } }
  expect reef.plan(enough) fails :change_exceeds_cap(day, :alkalinity) and day == change.day
}

test "a limit of just what's consumed isn't refused for its rounding" {
  hundredths = each(1..300)
  tank = with_alkalinity(8.0, used: F64(hundredths) / 100.0)
  limits = Limits { alkalinity: F64(4 * hundredths) / 10.0 }
  expect reef.plan(Request { tank, limits }).days.map(day => day.dose) == [tank.consumption]
}

test "a high level doesn't excuse a limit below consumption, however short the plan is" {
  (tank, limit) = each(
    (with_alkalinity(9.3), 8.0),
    (with_alkalinity(11.0, used: 1.5), 20.0),
    (with_alkalinity(10.0, used: 1.0), 20.0),
  )
  limits = Limits { alkalinity: limit }
  request = Request { tank, min_days: 0, max_days: each(0, 2, 365), limits }
  expect reef.plan(request) fails :limit_too_low(:alkalinity)
  expect reef.plan_uncapped(request) fails :limit_too_low(:alkalinity)
}

test "a limit of just what's consumed can slow a level, for the cap or before a listed change" {
  tank = with_alkalinity(11.0, used: 1.5)
  fast = Request { tank, max_days: 2, limits: Limits { alkalinity: 60.0 } }
  expect rows(reef.plan(fast), :alkalinity) == [(11.0, 20.0, 10.0), (10.0, 20.0, 9.0)]
  expect rows(reef.plan_uncapped(fast), :alkalinity) == [(11.0, 0.0, 9.5), (9.5, 0.0, 8.0)]

  change = WaterChange { day: 2, liters: 40.0, salt_mix: ions(420.0, 7.0, 1350.0) }
  request = Request { tank: with_alkalinity(10.0, used: 1.0), water_changes: [change] }
  expect rows(reef.plan(Request { ..request, limits: Limits { alkalinity: 40.0 } }), :alkalinity)
    == [(10.0, 20.0, 9.5), (9.0, 20.0, 8.5), (8.5, 20.0, 8.0)]
}

// Magnesium is stuck, and the water that's offered for it is low in alkalinity.
fn diluting(magnesium: F64, salt_alkalinity: F64, limit: F64, interval_days: Int = 7) -> Request {
  salt_mix = ions(420.0, salt_alkalinity, 1300.0)
  offer = Offer { salt_mix, least_liters: 10.0, most_liters: 40.0, interval_days }
  limits = Limits { alkalinity: limit }
  Request { tank: with_magnesium(magnesium, used: 1.0), ceiling, offer, limits }
}

test "no change is added that a limit can't dose back, even if a level then stays high" {
  request = diluting(1600.0, salt_alkalinity: 6.0, limit: 20.0)
  for plan in [reef.plan(request), reef.plan_uncapped(request)] {
    expect plan.days.all(day => day.end.alkalinity == 8.0 and not day.is_change_added)
    expect plan.days_to_target() == 200
    expect plan.days == reef.plan(Request { ..request, offer: none }).days
  }
}

test "a level that's above its target need only be back at the target" {
  var request = diluting(1425.0, salt_alkalinity: 4.4, limit: 20.0)
  request.tank.tested.alkalinity = 8.4
  for plan in [reef.plan(request), reef.plan_uncapped(request)] {
    expect added(plan, :alkalinity) == [(1, 20.0, 8.0)] and plan.days_to_target() == 13
    expect rows(plan, :alkalinity) == List.filled(13, (8.0, 20.0, 8.0))
  }
}

test "an added change is cut to what the limit doses back in the interval, counting its own day" {
  request = diluting(1425.0, salt_alkalinity: 6.0, limit: 22.0, interval_days: 4)
  for plan in [reef.plan(request), reef.plan_uncapped(request)] {
    expect added(plan, :alkalinity) == [(1, 20.0, 7.8), (5, 15.668203, 7.843318)]
    expect rows(plan, :alkalinity)[..4]
      == [(7.8, 22.0, 7.85), (7.85, 22.0, 7.9), (7.9, 22.0, 7.95), (7.95, 22.0, 8.0)]
    expect plan.days_to_target() == 8
  }
}

test "of two limits, the one that doses back less cuts the change" {
  salt_mix = ions(380.0, 6.0, 1300.0)
  offer = Offer { salt_mix, least_liters: 10.0, most_liters: 40.0, interval_days: 5 }
  limits = Limits { calcium: 25.0, alkalinity: 24.0 }
  plan = reef.plan(Request { tank: with_magnesium(1440.0, used: 1.0), ceiling, offer, limits })
  expect added(plan, :calcium) == [(1, 25.0, 415.0), (6, 25.0, 415.0)]
  expect added(plan, :alkalinity) == [(1, 25.0, 7.75), (6, 25.0, 7.75)]
  expect plan.days.first_where(day => day.end.alkalinity == 8.0)?.number == 3
  expect plan.days.first_where(day => day.end.calcium == 420.0)?.number == 5
  expect plan.days_to_target_of(:magnesium) == 8
  expect plan.days_to_target() == 10 and plan.days.size == 10
}

test "a limit cuts a change for the sake of a level that's at its target" {
  tank = Tank { ..steady, tested: ions(500.0, 8.0, 1350.0), consumption: ions(0.0, 0.5, 1.0) }
  salt_mix = ions(400.0, 8.0, 1300.0)
  offer = Offer { salt_mix, least_liters: 10.0, most_liters: 100.0, interval_days: 2 }
  plan = reef.plan(Request { tank, ceiling, offer, limits: Limits { magnesium: 24.0 } })
  expect added(plan, :calcium)
    == [(1, 40.0, 480.0), (3, 40.0, 464.0), (5, 40.0, 451.2), (7, 10.0, 448.64)]
  expect plan.days_to_target() == 7

  free = reef.plan(Request { tank, ceiling, offer })
  expect added(free, :calcium) == [(1, 40.0, 480.0), (3, 50.0, 460.0), (5, 33.333333, 450.0)]
  expect free.days_to_target() == 5
}

test "a change is added even if max_days comes before its level is back" {
  request = diluting(1425.0, salt_alkalinity: 6.0, limit: 22.0, interval_days: 4)
  plan = reef.plan(Request { ..request, max_days: 2 })
  expect added(plan, :alkalinity) == [(1, 20.0, 7.8)]
  expect rows(plan, :alkalinity) == [(7.8, 22.0, 7.85), (7.85, 22.0, 7.9)]
  expect plan.days_to_target() is none and not plan.ends_arrived()
}

test "a level that's below its target need only be back where it was" {
  var request = diluting(1425.0, salt_alkalinity: 5.0, limit: 22.0, interval_days: 4)
  request.tank.tested.alkalinity = 7.0
  for plan in [reef.plan(request), reef.plan_uncapped(request)] {
    expect added(plan, :alkalinity) == [(1, 20.0, 6.8), (5, 15.668203, 6.843318)]
    expect rows(plan, :alkalinity)[3] == (6.95, 22.0, 7.0) and plan.days_to_target() == 28
  }
}

test "a least that can just be dosed back is enough, and rounding doesn't delay the level" {
  (days, liters) = (each(1, 4, 7, 30), each(1..=40))

  // Each liter lowers alkalinity by 0.01 dKH, which takes 0.4 mL to dose back.
  limit = 20.0 + 0.4 * F64(liters) / F64(days)
  var request = diluting(1500.0, salt_alkalinity: 6.0, limit: limit, interval_days: days)
  request.offer = request.offer.map(offer => Offer { ..offer, least_liters: F64(liters) })
  plan = reef.plan(request)
  expect added(plan, :alkalinity)[0] == (1, F64(liters), F64(800 - liters) / 100.0)
  expect plan.days[days - 1].end.alkalinity == 8.0

  request.limits.alkalinity = limit - 0.001
  expect added(reef.plan(request), :alkalinity).is_empty()
}

test "a limit of just what's consumed doses nothing back, however long the interval is" {
  hundredths = each(1..300)
  limit = F64(4 * hundredths) / 10.0
  var request = diluting(1500.0, salt_alkalinity: 6.0, limit: limit, interval_days: Int.max_value())
  request.tank.consumption = ions(4.0, F64(hundredths) / 100.0, 0.0)
  expect added(reef.plan(request), :alkalinity).is_empty()
}

test "a limit that doses a change back on its own day, with nothing to spare, changes nothing" {
  liters = F64(each(10..=40))
  var request = diluting(1500.0, salt_alkalinity: 6.0, limit: 20.0 + 0.4 * liters, interval_days: 1)
  request.offer = request.offer.map(offer => Offer { ..offer, most_liters: liters })
  expect reef.plan(request).days == reef.plan(Request { ..request, limits: Limits {} }).days
}

test "a listed change isn't cut to what a limit can dose back" {
  change = WaterChange { day: 1, liters: 40.0, salt_mix: ions(420.0, 6.0, 1300.0) }
  request = diluting(1500.0, salt_alkalinity: 6.0, limit: 20.0)
  plan = reef.plan(Request { ..request, water_changes: [change] })
  expect rows(plan, :alkalinity) == List.filled(365, (7.6, 20.0, 7.6))
  expect added(plan, :alkalinity).is_empty()
}

test "a limit of just what's consumed doesn't cut a change that leaves its level above the target" {
  hundredths = each(1..300)
  salt_mix = ions(420.0, 8.0, 1300.0)
  offer = Offer { salt_mix, least_liters: 10.0, most_liters: 200.0, interval_days: 7 }
  request = Request { tank: with_magnesium(1556.0, used: F64(hundredths) / 100.0), ceiling, offer }
  limits = Limits { magnesium: F64(4 * hundredths) / 100.0 }
  expect reef.plan(Request { ..request, limits }).days == reef.plan(request).days
}

test "both calls refuse a limit that isn't a finite number above 0, naming the additive" {
  bad = each(0.0, -5.0, F64.infinity(), F64.nan())
  (limits, ion) = each(
    (Limits { calcium: bad }, Ion.calcium),
    (Limits { calcium: 70.0, alkalinity: bad }, Ion.alkalinity),
    (Limits { magnesium: bad }, Ion.magnesium),
  )
  request = Request { tank: steady, limits }
  expect reef.plan(request) fails :bad_limit(named) and named == ion
  expect reef.plan_uncapped(request) fails :bad_limit(blamed) and blamed == ion
}
