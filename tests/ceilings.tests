// Checks when a level has arrived. The targets are 420, 8 and 1350, and unless a test says
// otherwise, the ceilings are 450, 8.5 and 1400.

import reef { Ion, Request, Tank, WaterChange }
import ../helpers { ceiling, ions, steady, with_magnesium }

test "a level from its target up to its ceiling has arrived, and gets no dose while it's high" {
  plan = reef.plan(Request { tank: with_magnesium(each(1350.0, 1360.0, 1400.0)), ceiling })
  expect plan.days_to_target() == 0 and plan.days_to_target_of(:magnesium) == 0
  expect plan.days.map(day => day.milliliters.magnesium) == [0.0]
}

test "a high level arrives at its ceiling, or at its target if there are no ceilings" {
  tank = with_magnesium(1410.0, used: 2.0)
  for plan in [
    reef.plan(Request { tank, ceiling }),
    reef.plan_uncapped(Request { tank, ceiling }),
  ] {
    expect plan.days_to_target() == 5
    expect plan.days.map(day => day.end.magnesium) == [1408.0, 1406.0, 1404.0, 1402.0, 1400.0]
  }

  plain = reef.plan(Request { tank })
  expect plain.days_to_target() == 30 and plain.days.size == 30 and plain.ceiling == tank.target
}

test "each ion arrives by itself, and a low one has to get to its target" {
  tank = Tank { ..steady, tested: ions(461.0, 9.0, 1150.0) }
  plan = reef.plan(Request { tank, ceiling })
  expect Ion.all.map(ion => plan.days_to_target_of(ion)) == [3, 1, 4]
  expect plan.days_to_target() == 4 and plan.days.size == 4
}

test "dosing still aims at the target after a level has arrived" {
  tank = with_magnesium(1400.0, used: 20.0)
  plan = reef.plan(Request { tank, ceiling, min_days: 4 })
  expect plan.days.map(day => day.end.magnesium) == [1380.0, 1360.0, 1350.0, 1350.0]
  expect plan.days == reef.plan(Request { tank, min_days: 4 }).days
}

test "after a listed change, the schedule goes on until the level is back at its ceiling" {
  change = WaterChange { day: 2, liters: 50.0, salt_mix: ions(420.0, 8.0, 1420.0) }
  tank = with_magnesium(1401.0, used: 1.0)
  plan = reef.plan(Request { tank, ceiling, water_changes: [change] })
  expect plan.days_to_target() == 1 and plan.days.size == 6
}

test "rounding doesn't cost a day on the way down to a ceiling" {
  (days, hundredths) = (each(1, 10, 100, 300), each(1..30))
  tank = with_magnesium(F64(140_000 + days * hundredths) / 100.0, used: F64(hundredths) / 100.0)
  plan = reef.plan(Request { tank, ceiling })
  expect plan.days_to_target() == days and plan.days[days - 1].end.magnesium <= 1400.0
}

test "a level is taken to be at its ceiling only if it's within a ten-millionth above it" {
  expect reef.plan(Request { tank: with_magnesium(1400.00000009), ceiling }).days_to_target() == 1
  expect reef.plan(Request { tank: with_magnesium(1400.00000011), ceiling }).days_to_target()
    is none
}

test "both calls refuse a ceiling that's below its target or above the highest target" {
  (bad, ion) = each(
    (ions(450.0, 7.9, 1400.0), Ion.alkalinity),
    (ions(450.0, 20.1, 1400.0), Ion.alkalinity),
    (ions(800.1, 8.5, 1400.0), Ion.calcium),
    (ions(450.0, 8.5, 2500.1), Ion.magnesium),
    (ions(450.0, 8.5, F64.nan()), Ion.magnesium),
  )
  request = Request { tank: steady, ceiling: bad }
  expect reef.plan(request) fails :bad_ceiling(named) and named == ion
  expect reef.plan_uncapped(request) fails :bad_ceiling(blamed) and blamed == ion
}

test "both calls accept ceilings at the targets or at the highest targets" {
  request = Request { tank: steady, ceiling: each(steady.target, ions(800.0, 20.0, 2500.0)) }
  expect reef.plan(request).days_to_target() == 0
  expect reef.plan_uncapped(request).days_to_target() == 0
}
