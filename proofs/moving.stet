// The lemmas that show that one day's move keeps to its cap, and goes as far as it may.

part of day

proof fn refusal_is_not_for_rounding(start: F64, level: F64, swing: F64, cap: F64) {
  require is_level(start),
    is_level(level),
    is_level(cap),
    (level - start).abs() <= swing + margin.float_error

  claim if not is_within_cap(start, level, cap) { not is_uncapped(cap) and swing > cap }
}

// The step gets to the target, or takes no dose, or uses up the cap.
spec fn is_full_step(
  step: F64,
  start: F64,
  level: F64,
  target: F64,
  consumption: F64,
  cap: F64,
) -> Bool {
  step == target - level
    or (target < level and step == -consumption)
    or (target > level and (step >= cap or level - start + step >= cap - margin.float_error))
    or (target < level and (step <= -cap or level - start + step <= -cap + margin.float_error))
}

proof fn shorter_step_keeps_within(
  start: F64,
  level: F64,
  end: F64,
  full_step: F64,
  step: F64,
  cap: F64,
) {
  require is_level(start), is_level(level), is_level(end), is_level(cap)
  require (level - start).abs() <= cap + rounding, full_step.abs() <= cap
  require (level - start + full_step).abs() <= cap + margin.accepted_change
  require is_between(step, 0.0, full_step), (end - level - step).abs() <= margin.ignored_at_most

  claim span_is_within_cap(start, level, end, cap)
}

proof fn full_step_loses_no_time(
  start: F64,
  level: F64,
  end: F64,
  target: F64,
  step: F64,
  consumption: F64,
  cap: F64,
) {
  require is_level(start), is_level(level), is_level(target), is_level(consumption), is_level(cap)
  require is_full_step(step, start, level, target, consumption, cap),
    step.abs() <= cap,
    is_between(end, level, target)

  claim if step != target - level and (end - level - step).abs() <= margin.ignored_at_most {
    end == target
      or (end > target and consumption + step == 0.0)
      or uses_up(start, level, end, target, cap)
  }
}

proof fn uncapped_step_leaves_nothing_low(
  setup: IonSetup,
  level: F64,
  end: F64,
  full_step: F64,
  step: F64,
) {
  require setup.is_valid(), is_level(level), is_between(end, level, setup.target)
  require setup.target - level - full_step <= margin.float_error
  require is_between(full_step, 0.0, setup.target - level)
  require if (setup.target - level - step).abs() <= rounding { end == setup.target }
  require identical(step, full_step)
    or setup.consumption + step >= setup.max_dose - margin.float_error

  claim end >= setup.target
    or is_limited(end, setup.target, setup.consumption + step, setup.max_dose)
}

// This is true of any step from holding the level still up to the one that limit_step gave.
proof fn dose_is_in_range(setup: IonSetup, limited: F64, step: F64) {
  require setup.is_valid(), -setup.consumption <= limited <= 1e6, is_between(step, 0.0, limited)
  require if limited > 0.0 {
    setup.consumption + limited <= setup.max_dose + margin.float_error
  }

  spec dose = setup.consumption + step
  claim is_dose(dose) and limit_covers(setup.max_dose, dose)
}

proof fn dose_gives_the_step(level: F64, end: F64, step: F64, consumption: F64) {
  require is_level(level),
    is_level(end),
    is_level(consumption),
    (end - level - step).abs() <= margin.ignored_at_most

  claim (level + (consumption + step) - consumption - end).abs() <= 1e-6
}
