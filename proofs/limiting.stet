// The lemmas that show when a limit cuts a day's dose.

part of day

// Limits change nothing about a day that keeps to them anyway. This leaves out the day before a
// listed change, where a tie with the dose that's held back may differ by rounding.
pub proof fn unreached_limits_change_nothing(
  tank: Tank,
  ceiling: Levels,
  cap: Levels,
  limits: Limits,
  number: Int,
  start: Levels,
  change: WaterChange?,
  is_added: Bool,
) {
  require tank.is_valid(), are_levels(cap), limits.are_valid(), are_levels(start)
  require every ion: Ion { tank.is_realistic(ion) and tank.allows_ceiling(ceiling, ion) }
  require if change is some(made) { made.fits(tank.liters) }
  require keeps_up(limits.as_doses(tank), tank)

  spec max_dose = limits.max_dose(tank)
  claim if plan_day(tank, ceiling, cap, number, start, change, none, is_added) returns free
      and every ion: Ion {
        if limits.get(ion) is some(limit) { free.milliliters.get(ion) <= limit }
      } {
    identical(plan_day(tank, ceiling, cap, number, start, change, none, is_added, max_dose), free)
  } by {
    if change is some(made) {
      if blend_within(cap, number, made, start, tank.liters) returns level {
        moves_are_not_cut(tank, ceiling, cap, limits, start, level)
      }
    } else {
      moves_are_not_cut(tank, ceiling, cap, limits, start, start)
    }
  }
}

proof fn moves_are_not_cut(
  tank: Tank,
  ceiling: Levels,
  cap: Levels,
  limits: Limits,
  start: Levels,
  level: Levels,
) {
  require tank.is_valid(), are_levels(cap), limits.are_valid(), are_levels(start), are_levels(level)
  require every ion: Ion {
    tank.is_realistic(ion)
      and tank.allows_ceiling(ceiling, ion)
      and is_in_reach(start.get(ion), level.get(ion), cap.get(ion))
  }

  spec max_dose = limits.max_dose(tank)
  claim every ion: Ion {
    free = move_ion(ion, tank, ceiling, cap, no_limits, start, level, none)
    poured = free.dose * (tank.liters / tank.strength.get(ion))
    if (if limits.get(ion) is some(limit) { poured <= limit }) {
      identical(move_ion(ion, tank, ceiling, cap, max_dose, start, level, none), free)
    }
  } by {
    doses_match_milliliters(
      limits,
      tank,
      ion,
      move_ion(ion, tank, ceiling, cap, no_limits, start, level, none).dose,
    )
    move_is_not_cut(
      tank.target.get(ion),
      ceiling.get(ion),
      start.get(ion),
      level.get(ion),
      tank.consumption.get(ion),
      cap.get(ion),
      max_dose.get(ion),
    )
  }
}

proof fn move_is_not_cut(
  target: F64,
  ceiling: F64,
  start: F64,
  level: F64,
  consumption: F64,
  cap: F64,
  max_dose: F64,
) {
  require is_level(target), is_level(start), is_level(level), is_level(consumption), is_level(cap)
  require is_in_reach(start, level, cap), target <= ceiling <= 1e6, 0.0 <= max_dose <= 3e6

  spec free = move_toward(target, ceiling, start, level, consumption, cap, unlimited, none)
  claim if max_dose == unlimited or is_within(free.dose, max_dose) {
    identical(move_toward(target, ceiling, start, level, consumption, cap, max_dose, none), free)
  }
}
