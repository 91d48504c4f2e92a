import ./helpers { ions, steady }

const cap = ions(20.0, 1.0, 50.0)

test "a tank at its targets gets what it consumes" {
  day = plan_day(steady, cap, 1, steady.target)
  expect day.dose == steady.consumption and day.end == steady.target
  expect day.milliliters == Milliliters { calcium: 20, alkalinity: 20, magnesium: 4 }
}

test "it gets all that it consumes even when that's more than the cap" {
  hungry = Tank { ..steady, consumption: ions(30.0, 4.2, 1.0) }
  expect plan_day(hungry, cap, 1, hungry.target).dose == hungry.consumption
}

test "a low level rises by its cap, or by less if that reaches the target" {
  day = plan_day(steady, cap, 1, ions(350.0, 7.75, 1300.0))
  expect day.end == ions(370.0, 8.0, 1350.0)
  expect day.dose == ions(24.0, 0.75, 51.0)
}

test "a high level is left to fall, and is dosed only to stop at the target" {
  day = plan_day(steady, cap, 1, ions(500.0, 8.25, 1400.0))
  expect day.end == ions(496.0, 8.0, 1399.0)
  expect day.dose == ions(0.0, 0.25, 0.0)
}

test "a level that would fall faster than its cap is dosed to slow it" {
  hungry = Tank { ..steady, consumption: ions(4.0, 2.5, 1.0) }
  day = plan_day(hungry, cap, 1, ions(420.0, 12.0, 1350.0))
  expect day.end.alkalinity == 11.0 and day.dose.alkalinity == 1.5
}

test "a dose that's too large for a float is refused" {
  ocean = Tank { ..steady, liters: 1e300, strength: ions(40.0, 1e-300, 50.0) }
  expect plan_day(ocean, cap, 1, ocean.target) fails :dose_overflows(:alkalinity)
}
