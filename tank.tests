import ./helpers { ions, steady }

test "a dose grows with the volume, and shrinks with the additive's strength" {
  rise = ions(10.0, 0.5, 20.0)
  expect steady.milliliters_for(rise) == Milliliters { calcium: 50, alkalinity: 20, magnesium: 80 }

  larger = Tank { ..steady, liters: 400.0, strength: ions(40.0, 20.0, 100.0) }
  expect larger.milliliters_for(rise) == Milliliters { calcium: 100, alkalinity: 10, magnesium: 80 }
}

test "a dose is the same if the volume and the strengths are scaled alike, by any amount" {
  // Floats hold these exactly at every one of these scales, which reach both ends of their range.
  scale = 2.0.pow(F64(each(-1074..=1016)))
  scaled = Tank { ..steady, liters: steady.liters * scale, strength: steady.strength * scale }
  rise = ions(0.0, 0.3, 2e6)
  expect scaled.milliliters_for(rise) == steady.milliliters_for(rise)
}

test "an additive is refused if a float can't hold the milliliters for 1 ppm, even for no dose" {
  weak = Tank { ..steady, strength: ions(40.0, 5.0, 5e-324) }
  expect weak.milliliters_for(ions(4.0, 0.5, each(0.0, 1.0))) fails :dose_overflows(:magnesium)
}

test "levels may be anywhere in their range" {
  level = each(0.0, 8.0, 1e6)
  levels = ions(level, level, level)
  target = each(ions(0.0, 0.0, 0.0), ions(8.0, 8.0, 8.0), ions(800.0, 20.0, 2500.0))
  Tank { ..steady, tested: levels, target, consumption: levels }.check()
}

test "a level that no water could have is refused" {
  bad = each(-0.1, 1_000_001.0, F64.nan(), F64.infinity())
  expect Tank { ..steady, tested: ions(bad, 8.0, 1350.0) }.check() fails :bad_test_result(:calcium)
  expect Tank { ..steady, target: ions(420.0, bad, 1350.0) }.check() fails :bad_target(:alkalinity)
  expect Tank { ..steady, consumption: ions(4.0, 0.5, bad) }.check() fails :bad_consumption(
    :magnesium
  )
}

test "the volume and the strengths have to be positive" {
  bad = each(0.0, -1.0, F64.nan(), F64.infinity())
  expect Tank { ..steady, liters: bad }.check() fails :bad_volume
  expect Tank { ..steady, strength: ions(40.0, bad, 50.0) }.check() fails :bad_strength(:alkalinity)
}

test "a refusal says which number to correct" {
  expect "{Problem.bad_target(:calcium)}" == "the calcium target must be a number from 0 to 800 ppm"
}
