import ./helpers { ceiling, ions, steady, with_magnesium }

const low = Tank { ..steady, tested: ions(370.0, 6.5, 1150.0) }

test "a low tank climbs at the cap until each ion gets to its target" {
  result = plan(Request { tank: low })
  expect result.days.map(day => day.number) == [1, 2, 3, 4]
  expect result.days.map(day => day.end) == [
    ions(390.0, 7.5, 1200.0),
    ions(410.0, 8.0, 1250.0),
    ions(420.0, 8.0, 1300.0),
    ions(420.0, 8.0, 1350.0),
  ]
  expect result.days.map(day => day.milliliters.calcium) == [120.0, 120.0, 70.0, 20.0]
  expect result.days_to_target() == 4
  expect Ion.all.map(ion => result.days_to_target_of(ion)) == [3, 2, 4]
}

test "a tank at its targets takes no days, and still gets its daily dose" {
  result = plan(Request { tank: steady })
  expect result.days_to_target() == 0 and result.days_to_target_of(:calcium) == 0
  expect result.days.map(day => day.dose) == [steady.consumption]
}

test "after the targets are reached, the days up to min_days replace just what's consumed" {
  result = plan(Request { tank: low, min_days: 7 })
  expect result.days.size == 7 and result.days_to_target() == 4
  expect result.days[4..].all(day => day.dose == low.consumption)
}

test "rounding doesn't cost a day" {
  tank = Tank { ..steady, tested: ions(420.0, each(7.0, 9.0), 1350.0) }
  expect plan(Request { tank }, ions(20.0, 0.1, 50.0)).days_to_target() == 10
}

test "a high level that nothing consumes never arrives, and the others are still planned" {
  tank = Tank { ..low, tested: ions(370.0, 6.5, 1500.0), consumption: ions(4.0, 0.5, 0.0) }
  result = plan(Request { tank })
  expect result.days.size == 365 and result.days_to_target() is none
  expect Ion.all.map(ion => result.days_to_target_of(ion)) == [3, 2, none]
}

test "a target that's reached on the last day counts" {
  expect plan(Request { tank: low, max_days: 4 }).days_to_target() == 4
  expect plan(Request { tank: low, max_days: 3 }).days_to_target() is none
  expect plan(Request { tank: low, max_days: Int.max_value() }).days.size == 4
}

test "a schedule may be empty, if the keeper asks for no days and none are needed" {
  expect plan(Request { tank: steady, min_days: 0 }).days.is_empty()
  expect plan(Request { tank: low, min_days: 0 }).days.size == 4

  nothing = plan(Request { tank: low, min_days: 0, max_days: 0 })
  expect nothing.days.is_empty() and nothing.days_to_target() is none
}

test "a plan that has arrived may not end so, if a water change moves a level off" {
  change = WaterChange { day: 2, liters: 40.0, salt_mix: ions(420.0, 8.0, 1400.0) }
  request = Request { tank: with_magnesium(1350.0), water_changes: [change] }
  for off in [plan(request), plan_uncapped(request)] {
    expect off.days.size == 365 and off.days_to_target() == 0 and not off.ends_arrived()
  }

  content = plan(Request { ..request, ceiling })
  expect content.days.size == 2 and content.days_to_target() == 0 and content.ends_arrived()
}

test "a plan ends arrived if it gets there on its last day, and not if it's cut short" {
  expect plan(Request { tank: low, max_days: 4 }).ends_arrived()
  expect not plan(Request { tank: low, max_days: 3 }).ends_arrived()
}

test "a plan with no days ends arrived if the test results have" {
  request = Request { tank: with_magnesium(1350.0), min_days: 0, max_days: 0 }
  expect plan(request).days.is_empty() and plan(request).ends_arrived()

  tank = Tank { ..request.tank, tested: ions(420.0, 7.0, 1350.0) }
  expect not plan(Request { ..request, tank }).ends_arrived()
}

test "a schedule ends on the day of its last water change, if that leaves the tank at its targets" {
  change = WaterChange { day: 365, liters: 50.0, salt_mix: steady.target }
  expect plan(Request { tank: low, water_changes: [change], max_days: 400 }).days.size == 365
}

test "the cap can't be raised or turned off" {
  cap = ions(20.0, each(1.01, 0.0, -1.0, F64.infinity(), F64.nan()), 50.0)
  expect plan(Request { tank: low }, cap) fails :bad_cap(:alkalinity)
}

test "a bad request is refused" {
  expect plan(Request { tank: Tank { ..low, liters: 0.0 } }) fails :bad_volume
  expect plan(Request { tank: low, min_days: each(-1, 366) }) fails :bad_day_limits
}

test "the schedule runs through the last water change, and until the tank has recovered from it" {
  water_changes: List<WaterChange> = [
    WaterChange { day: 9, liters: 50.0, salt_mix: ions(420.0, 8.0, 1362.0) },
    WaterChange { day: 2, liters: 50.0, salt_mix: ions(430.0, 7.5, 1200.0) },
  ]
  result = plan(Request { tank: low, water_changes })
  expect result.days.filter(day => day.water_change is not none).map(day => day.number) == [2, 9]
  expect result.days[1].before_dosing == ions(390.0, 7.5, 1200.0)
  expect result.days[8..].map(day => day.end.magnesium) == [1352.0, 1351.0, 1350.0]
  expect result.days_to_target() == 4
}

test "changing water for more of the same leaves each dose at exactly what's consumed" {
  target = ions(421.7, 8.3, 1349.9)
  tank = Tank { ..steady, tested: target, target, consumption: ions(3.3, 0.47, 0.1) }
  change = WaterChange { day: 3, liters: 37.0, salt_mix: target }
  result = plan(Request { tank, water_changes: [change], min_days: 30 })
  expect result.days.size == 30 and result.days.all(day => day.dose == tank.consumption)
}

test "a water change is judged by the levels that the tank will have on its day" {
  salt_mix = ions(420.0, 8.0, 1400.0)
  early = Request { tank: low, water_changes: [WaterChange { day: 1, liters: 50.0, salt_mix }] }
  expect plan(early) fails :change_exceeds_cap(1, :magnesium)

  // Day 1 can't raise the level to meet this one, since both would be within 24 hours.
  next = Request { tank: low, water_changes: [WaterChange { day: 2, liters: 50.0, salt_mix }] }
  expect plan(next) fails :change_exceeds_cap(2, :magnesium)

  late = Request { tank: low, water_changes: [WaterChange { day: 3, liters: 50.0, salt_mix }] }
  expect plan(late).days[2].before_dosing.magnesium == 1250.0
}

test "a water change is judged by the cap that the keeper chose" {
  change = WaterChange { day: 2, liters: 50.0, salt_mix: ions(420.0, 10.0, 1350.0) }
  request = Request { tank: steady, water_changes: [change] }
  expect plan(request, ions(20.0, 0.5, 50.0)).days[1].before_dosing.alkalinity == 8.5
  expect plan(request, ions(20.0, 0.499999, 50.0)) fails :change_exceeds_cap(2, :alkalinity)
}

test "the largest dose is planned for the largest tank and the weakest additive, or else refused" {
  most = ions(1e6, 1e6, 1e6)
  tank = Tank {
    liters: 1e12,
    tested: ions(0.0, 0.0, 0.0),
    target: ions(800.0, 20.0, 2500.0),
    consumption: most,
    strength: ions(1e-12, 1e-12, 1e-12),
  }

  expect plan_uncapped(Request { tank }).days.map(day => day.dose) == [most + tank.target]

  absurd = Tank { ..tank, strength: ions(1.0, 1.0, 1e-300) }
  expect plan_uncapped(Request { tank: absurd }) fails :dose_overflows(:magnesium)
}

test "a small dose is planned for a huge or tiny tank whose additives match its size" {
  size = each(1e308, 5e-324)
  tank = Tank { ..steady, liters: size, strength: ions(size, size, size) }
  expect plan(Request { tank }).days[0].milliliters
    == Milliliters { calcium: 4, alkalinity: 0.5, magnesium: 1 }
}

const crashed = Tank { ..steady, tested: ions(300.0, 4.0, 1352.0) }

test "an uncapped plan raises each low level in one day" {
  result = plan_uncapped(Request { tank: crashed })
  expect result.days.map(day => day.end) == [ions(420.0, 8.0, 1351.0), crashed.target]
  expect result.days.map(day => day.dose) == [ions(124.0, 4.5, 0.0), ions(4.0, 0.5, 0.0)]
  expect result.days_to_target() == 2
  expect plan(Request { tank: crashed }).days_to_target() == 6
}

test "an uncapped plan allows a water change that a capped one refuses" {
  change = WaterChange { day: 1, liters: 150.0, salt_mix: ions(440.0, 8.0, 1352.0) }
  request = Request { tank: crashed, water_changes: [change] }
  expect plan(request) fails :change_exceeds_cap(1, :calcium)
  expect plan_uncapped(request).days[0].before_dosing == ions(405.0, 7.0, 1352.0)
}

test "a plan records which call it came from, whether or not it passed the cap" {
  request = Request { tank: each(steady, crashed) }
  expect plan(request).pace == :capped(ions(20.0, 1.0, 50.0))
  expect plan(request, daily_cap / 2).pace == :capped(ions(10.0, 0.5, 25.0))
  expect plan_uncapped(request).pace == :uncapped
}

test "the uncapped call still checks its request" {
  tank = Tank { ..crashed, tested: ions(300.0, F64.nan(), 1350.0) }
  expect plan_uncapped(Request { tank }) fails :bad_test_result(:alkalinity)
}

test "both calls refuse a target that no reef could live at" {
  (tested, target, ion) = each(
    (ions(420.0, 125.0, 1350.0), ions(420.0, 143.0, 1350.0), Ion.alkalinity),
    (steady.tested, ions(420.0, 20.1, 1350.0), Ion.alkalinity),
    (steady.tested, ions(801.0, 8.0, 1350.0), Ion.calcium),
    (steady.tested, ions(420.0, 8.0, 2501.0), Ion.magnesium),
  )
  request = Request { tank: Tank { ..steady, tested, target } }
  expect plan(request) fails :bad_target(named) and named == ion
  expect plan_uncapped(request) fails :bad_target(blamed) and blamed == ion
}

test "the highest targets are accepted, even from a test result above them" {
  tank = Tank { ..steady, tested: ions(420.0, 25.0, 1350.0), target: ions(800.0, 20.0, 2500.0) }
  expect plan(Request { tank }).days_to_target() == 23
  expect plan_uncapped(Request { tank }).days_to_target() == 10
}
