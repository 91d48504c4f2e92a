import ./helpers { ions }

const salt_mix = ions(440.0, 12.0, 1300.0)

test "a change blends the two waters by volume" {
  start = ions(400.0, 8.0, 1400.0)
  expect WaterChange { day: 1, liters: 50.0, salt_mix }.blend(start, 200.0)
    == ions(410.0, 9.0, 1375.0)
  expect WaterChange { day: 1, liters: 0.0, salt_mix }.blend(start, 200.0) == start
  expect WaterChange { day: 1, liters: 200.0, salt_mix }.blend(start, 200.0) == salt_mix
}

test "new water that matches the tank's changes nothing, whatever its share" {
  start = ions(421.7, 8.3, 1349.9)
  change = WaterChange { day: 1, liters: F64(each(1..190)), salt_mix: start }
  expect change.blend(start, 189.3) == start
}

test "changes may be listed in any order" {
  late = WaterChange { day: 30, liters: 200.0, salt_mix }
  early = WaterChange { day: 1, liters: 0.0, salt_mix }
  expect by_day([late, early], 200.0, 30) == Map.of_pairs([(1, early), (30, late)])
}

test "a change has to be on a day of the plan, and alone on it" {
  day = each(-1, 0, 31)
  expect by_day([WaterChange { day, liters: 20.0, salt_mix }], 200.0, 30) fails :bad_change_day(_)

  change = WaterChange { day: 7, liters: 20.0, salt_mix }
  expect by_day([change, change], 200.0, 30) fails :two_changes_on(7)
}

test "a change has to fit in the tank, and be of real water" {
  bad = each(-1.0, 2e6, F64.nan())
  expect by_day(
    [WaterChange { day: 7, liters: bad, salt_mix }],
    200.0,
    30,
  ) fails :bad_change_volume(7)
  expect by_day(
    [WaterChange { day: 7, liters: 200.5, salt_mix }],
    200.0,
    30,
  ) fails :bad_change_volume(7)

  change = WaterChange { day: 7, liters: 20.0, salt_mix: ions(440.0, 12.0, bad) }
  expect by_day([change], 200.0, 30) fails :bad_salt_mix(7, :magnesium)
}
