import ./helpers { ions, steady }

// Plans day 1 under the usual cap, with no ceilings or limits.
fn first_day(tank: Tank, start: Levels, change: WaterChange? = none) -> Day {
  setup = Setup { tank, ceiling: tank.target, cap: ions(20.0, 1.0, 50.0), max_dose: no_limits }
  plan_day(setup, 1, start, change)
}

test "a tank at its targets gets what it consumes" {
  day = first_day(steady, steady.target)
  expect day.dose == steady.consumption and day.end == steady.target
  expect day.milliliters == Milliliters { calcium: 20, alkalinity: 20, magnesium: 4 }
}

test "it gets all that it consumes even when that's more than the cap" {
  hungry = Tank { ..steady, consumption: ions(30.0, 4.2, 1.0) }
  expect first_day(hungry, hungry.target).dose == hungry.consumption
}

test "a low level rises by its cap, or by less if that reaches the target" {
  day = first_day(steady, ions(350.0, 7.75, 1300.0))
  expect day.end == ions(370.0, 8.0, 1350.0)
  expect day.dose == ions(24.0, 0.75, 51.0)
}

test "a high level is left to fall, and is dosed only to stop at the target" {
  day = first_day(steady, ions(500.0, 8.25, 1400.0))
  expect day.end == ions(496.0, 8.0, 1399.0)
  expect day.dose == ions(0.0, 0.25, 0.0)
}

test "a level that would fall faster than its cap is dosed to slow it" {
  hungry = Tank { ..steady, consumption: ions(4.0, 2.5, 1.0) }
  day = first_day(hungry, ions(420.0, 12.0, 1350.0))
  expect day.end.alkalinity == 11.0 and day.dose.alkalinity == 1.5
}

test "a level is taken to be at its target only if it's within a ten-millionth of it" {
  unused = Tank { ..steady, consumption: ions(0.0, 0.0, 0.0) }
  day = first_day(unused, ions(420.00000009, 8.00000011, 1350.0))
  expect day.end == ions(420.0, 8.00000011, 1350.0)
}

test "a dose that's too large for a float is refused" {
  ocean = Tank { ..steady, liters: 1e300, strength: ions(40.0, 1e-300, 50.0) }
  expect first_day(ocean, ocean.target) fails :dose_overflows(:alkalinity)
}

// Replaces a quarter of the steady tank's water.
fn quarter(salt_mix: Levels) -> WaterChange { WaterChange { day: 1, liters: 50.0, salt_mix } }

test "the dose makes up for a water change" {
  day = first_day(steady, steady.target, quarter(ions(380.0, 9.0, 1350.0)))
  expect day.before_dosing == ions(410.0, 8.25, 1350.0)
  expect day.dose == ions(14.0, 0.25, 1.0) and day.end == steady.target
}

test "a water change and a dose that go the same way share the cap" {
  hungry = Tank { ..steady, consumption: ions(4.0, 2.0, 1.0) }
  day = first_day(hungry, ions(340.0, 11.0, 1350.0), quarter(ions(400.0, 8.0, 1350.0)))
  expect day.before_dosing == ions(355.0, 10.25, 1350.0)
  expect day.end == ions(360.0, 10.0, 1350.0)
}

test "after a water change that goes the wrong way, the way back is capped too" {
  day = first_day(steady, ions(360.0, 8.0, 1350.0), quarter(ions(300.0, 8.0, 1350.0)))
  expect day.before_dosing.calcium == 345.0 and day.end.calcium == 365.0
}

test "a water change that uses the whole cap in the wrong direction doesn't stop the day's dose" {
  day = first_day(steady, ions(380.0, 8.0, 1350.0), quarter(ions(300.0, 8.0, 1350.0)))
  expect day.before_dosing.calcium == 360.0 and day.end.calcium == 380.0
}

test "a water change that passes the cap by itself is refused, in either direction" {
  change = quarter(ions(420.0, each(3.9, 12.1), 1350.0))
  expect first_day(steady, steady.target, change) fails :change_exceeds_cap(1, :alkalinity)
}

test "a water change that's exactly at the cap isn't refused for its rounding" {
  change = WaterChange { day: 1, liters: 40.0, salt_mix: ions(420.0, 12.3, 1350.0) }
  day = first_day(steady, ions(420.0, 7.3, 1350.0), change)
  expect day.before_dosing.alkalinity - day.start.alkalinity > 1.0
  expect day.end == steady.target
}
