// The lemmas that show that an added change is harmless.

part of offer

spec fn is_range(low: F64, high: F64) -> Bool { -1e6 <= low <= 1e6 and 0.0 <= high <= 1e6 }

proof fn range_is_harmless(
  after: F64,
  blended: F64,
  level: F64,
  yesterday: F64,
  ceiling: F64,
  cap: F64,
) {
  require is_level(blended), is_level(level), is_level(yesterday), is_level(ceiling), is_level(cap)
  require (blended - after).abs() <= 1e-8
  require blended >= max(level, yesterday) - cap - slack
  require blended <= min(min(level, yesterday) + cap, max(level, ceiling)) + slack

  claim is_harmless(after, level, yesterday, ceiling, cap)
}

internal proof fn stuck_level_is_high(
  offer: Offer,
  now: Levels,
  tank: Tank,
  ceiling: Levels,
  cap: Levels,
) {
  require tank.is_valid(), offer.is_valid(tank.liters), are_levels(now), are_levels(ceiling)
  require offer.has_stuck_level(now, tank, ceiling, cap)

  claim any ion: Ion { now.get(ion) > ceiling.get(ion) }

  prove every ion: Ion {
    if offer.is_stuck(ion, now, tank, ceiling, cap) { now.get(ion) > ceiling.get(ion) }
  }
}
