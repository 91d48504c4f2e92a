// The lemmas that show when a limit cuts a day's dose.

part of day

proof fn moves_are_not_cut(
  tank: Tank,
  ceiling: Levels,
  cap: Levels,
  limits: Limits,
  start: Levels,
  level: Levels,
) {
  require tank.is_valid(), are_levels(cap), limits.are_valid(), are_levels(start), are_levels(level)
  require every ion: Ion {
    tank.is_realistic(ion)
      and tank.allows_ceiling(ceiling, ion)
      and is_in_reach(start.get(ion), level.get(ion), cap.get(ion))
  }

  spec max_dose = limits.max_dose(tank)
  claim every ion: Ion {
    free = move_ion(ion, tank, ceiling, cap, no_limits, start, level, none)
    poured = free.dose * (tank.liters / tank.strength.get(ion))
    if (if limits.get(ion) is some(limit) { poured <= limit }) {
      identical(move_ion(ion, tank, ceiling, cap, max_dose, start, level, none), free)
        and not is_over(free.dose, max_dose.get(ion))
    }
  } by {
    doses_match_milliliters(
      limits,
      tank,
      ion,
      move_ion(ion, tank, ceiling, cap, no_limits, start, level, none).dose,
    )
    move_is_not_cut(
      tank.target.get(ion),
      ceiling.get(ion),
      start.get(ion),
      level.get(ion),
      tank.consumption.get(ion),
      cap.get(ion),
      max_dose.get(ion),
    )
  }
}

proof fn move_is_not_cut(
  target: F64,
  ceiling: F64,
  start: F64,
  level: F64,
  consumption: F64,
  cap: F64,
  max_dose: F64,
) {
  require is_level(target), is_level(start), is_level(level), is_level(consumption), is_level(cap)
  require is_in_reach(start, level, cap), target <= ceiling <= 1e6, 0.0 <= max_dose <= 3e6

  spec free = move_toward(target, ceiling, start, level, consumption, cap, unlimited, none)
  claim if max_dose == unlimited or is_within(free.dose, max_dose) {
    identical(move_toward(target, ceiling, start, level, consumption, cap, max_dose, none), free)
      and not is_over(free.dose, max_dose)
  }
}

proof fn only_a_low_start_is_over(
  target: F64,
  start: F64,
  level: F64,
  consumption: F64,
  cap: F64,
  max_dose: F64,
) {
  require is_level(target), is_level(start), is_level(level), is_level(consumption), is_level(cap)
  require is_in_reach(start, level, cap), 0.0 <= max_dose <= 3e6

  spec step = limit_step(step_toward(target, start, level, consumption, cap), consumption, max_dose)
  claim if is_over(consumption + step, max_dose) {
    consumption - max_dose > cap
      or level < floor_of(start, target, cap, consumption - max_dose) - 9e-8
  }

  only_a_fall_is_over(step, step, consumption, max_dose)
  if is_over(consumption + step, max_dose) {
    more_is_over(consumption + step, consumption, max_dose)
    fall = consumption - max_dose
    prove fall > 1e-7 and step + fall > 9.8e-8 and step > -consumption
    prove level < target
      or step == target - level
      or step == -cap
      or step <= start - level - cap + 1e-9
    prove fall > cap or level < target + fall - 9.4e-8 or level < start - cap + fall - 9.4e-8
    floor_covers_both(level, start, target, cap, fall)
  }
}

proof fn floor_covers_both(level: F64, start: F64, target: F64, cap: F64, fall: F64) {
  require is_level(level), is_level(start), is_level(target), is_level(cap), 1e-7 < fall <= 1e6

  claim if level < target + fall - 9.4e-8 or level < start - cap + fall - 9.4e-8 {
    level < floor_of(start, target, cap, fall) - 9e-8
  }
}

proof fn more_is_over(less: F64, more: F64, max_dose: F64) {
  require 0.0 <= less <= more <= 1e6, 0.0 <= max_dose <= 3e6

  claim less - max_dose <= more - max_dose
}

proof fn refusal_needs_a_low_start(
  tank: Tank,
  cap: Levels,
  max_dose: Levels,
  start: Levels,
  change: WaterChange?,
  level: Levels,
) {
  require tank.is_valid(),
    are_levels(cap),
    are_doses(max_dose),
    are_levels(start),
    are_levels(level)
  require every ion: Ion {
    if change is some(made) {
      (level.get(ion) - made.level_after(start, tank.liters, ion)).abs() <= 1e-8
    } else {
      identical(level.get(ion), start.get(ion))
    }
  }

  spec floor = floors(start, tank, cap, max_dose)
  claim every ion: Ion {
    after = if change is some(made) {
      made.level_after(start, tank.liters, ion)
    } else {
      start.get(ion)
    }

    if level.get(ion) < floor.get(ion) - 9e-8 { after < floor.get(ion) - 7e-8 }
  } by {
    prove 0.0 <= floor.get(ion) <= 3e6
    prove if change is some(made) { made.level_after(start, tank.liters, ion).abs() <= 2e6 }
  }
}
