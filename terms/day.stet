// The terms that the claims in day.stet are written in. Where one isn't exact, it allows a
// millionth of a ppm or a dKH for rounding.

part of day

spec fn IonSetup.is_valid(self) -> Bool {
  is_level(@target)
    and @target <= @ceiling <= 1e6
    and is_level(@consumption)
    and is_level(@cap)
    and is_up_to_unlimited(@max_dose)
    and limit_covers(@max_dose, @consumption)
}

spec fn Inflow.is_valid(self) -> Bool { is_level(@level) and 0.0 <= @share <= 1.0 }

// The cap covers the day's highest and lowest levels, and not just its first and last.
pub spec fn Day.keeps_within(self, cap: Levels) -> Bool {
  every ion: Ion {
    span_is_within_cap(@start.get(ion), @before_dosing.get(ion), @end.get(ion), cap.get(ion))
  }
}

// No two of these levels are further apart than the cap.
spec fn span_is_within_cap(a: F64, b: F64, c: F64, cap: F64) -> Bool {
  (a - b).abs() <= cap + 1e-6 and (b - c).abs() <= cap + 1e-6 and (a - c).abs() <= cap + 1e-6
}

// The cap also covers the time from this day's dosing to just after the next morning's change.
pub spec fn Day.leads_safely_into(self, next: Day, cap: Levels) -> Bool {
  every ion: Ion {
    span_is_within_cap(
      @before_dosing.get(ion),
      @end.get(ion),
      next.before_dosing.get(ion),
      cap.get(ion),
    )
  }
}

// A level stops short of its target only if the cap is used up, or it's high and gets no dose, or
// it's low and gets its limit, or the next morning's water change needs the rest of the cap.
pub spec fn Day.loses_no_time(
  self,
  tank: Tank,
  cap: Levels,
  max_dose: Levels,
  next_change: WaterChange?,
) -> Bool {
  every ion: Ion {
    level = @before_dosing.get(ion)
    end = @end.get(ion)
    target = tank.target.get(ion)
    end == target
      or (end > target and @dose.get(ion) == 0.0)
      or uses_up(@start.get(ion), level, end, target, cap.get(ion))
      or is_limited(end, target, @dose.get(ion), max_dose.get(ion))
      or (next_change is some(change)
        and must_hold_back(
          level,
          end,
          target,
          change.salt_mix.get(ion),
          change.liters / tank.liters,
          cap.get(ion),
        ))
  }
}

// The day's move and the change come to a whole cap in the target's direction, and going on to the
// target would pass it. That last part rules out holding back for a change of all the water.
spec fn must_hold_back(
  level: F64,
  end: F64,
  target: F64,
  fresh: F64,
  share: F64,
  cap: F64,
) -> Bool {
  if end < target {
    mix(end, fresh, share) - level >= cap - 1e-6
      and mix(target, fresh, share) - level > cap + margin.float_error
  } else {
    level - mix(end, fresh, share) >= cap - 1e-6
      and level - mix(target, fresh, share) > cap + margin.float_error
  }
}

// Only a move toward the target counts, so a water change that goes the wrong way is no excuse.
spec fn uses_up(start: F64, level: F64, end: F64, target: F64, cap: F64) -> Bool {
  if end < target {
    end - start >= cap - 1e-6 or end - level >= cap - 1e-6
  } else {
    start - end >= cap - 1e-6 or level - end >= cap - 1e-6
  }
}

spec fn is_limited(end: F64, target: F64, dose: F64, max_dose: F64) -> Bool {
  end < target and dose >= max_dose - margin.float_error
}

// A level ends below its target only if it gets its limit.
pub spec fn Day.leaves_nothing_low(self, target: Levels, max_dose: Levels) -> Bool {
  every ion: Ion {
    @end.get(ion) >= target.get(ion)
      or is_limited(@end.get(ion), target.get(ion), @dose.get(ion), max_dose.get(ion))
  }
}

spec fn is_no_cap(cap: Levels) -> Bool {
  every ion: Ion { is_uncapped(cap.get(ion)) }
}

// These are the rules that a day keeps by itself, whatever the next morning brings.
internal spec fn Day.is_dosed_under(self, setup: Setup) -> Bool {
  are_levels(@before_dosing)
    and are_levels(@end)
    and @keeps_within(setup.cap)
    and @follows_the_rules(setup.tank)
    and @doses_at_most(setup.max_dose)
    and if is_no_cap(setup.cap) {
      @loses_no_time(setup.tank, setup.cap, setup.max_dose, none)
        and @leaves_nothing_low(setup.tank.target, setup.max_dose)
    }
}

// These hold whatever the cap is.
pub spec fn Day.follows_the_rules(self, tank: Tank) -> Bool {
  @has_no_negative_dose()
    and @blends_by_volume(tank)
    and @adds_up(tank)
    and tank.gets_from(@milliliters, @dose)
    and @never_passes(tank.target)
    and @holds_at_target(tank)
}

pub spec fn Day.doses_at_most(self, max_dose: Levels) -> Bool {
  every ion: Ion {
    @dose.get(ion) <= largest_dose and limit_covers(max_dose.get(ion), @dose.get(ion))
  }
}

pub spec fn Day.has_no_negative_dose(self) -> Bool {
  every ion: Ion { @dose.get(ion) >= 0.0 and @milliliters.get(ion) >= 0.0 }
}

pub spec fn Day.blends_by_volume(self, tank: Tank) -> Bool {
  match @water_change {
    some(change) => change.blends(@start, tank.liters, @before_dosing)
      and change.blends_exactly(@start, @before_dosing)
    none => identical(@before_dosing, @start)
  }
}

// The milliliters give the dose, and the dose less the consumption gives the predicted level.
pub spec fn Day.adds_up(self, tank: Tank) -> Bool {
  every ion: Ion {
    predicted = @before_dosing.get(ion) + @dose.get(ion) - tank.consumption.get(ion)
    (predicted - @end.get(ion)).abs() <= 1e-6
      and @milliliters.get(ion) == @dose.get(ion) * (tank.liters / tank.strength.get(ion))
  }
}

pub spec fn Day.never_passes(self, target: Levels) -> Bool {
  every ion: Ion {
    is_between(@end.get(ion), @before_dosing.get(ion), target.get(ion))
  }
}

pub spec fn Day.holds_at_target(self, tank: Tank) -> Bool {
  every ion: Ion {
    if @before_dosing.get(ion) == tank.target.get(ion) {
      @dose.get(ion) == tank.consumption.get(ion)
    }
  }
}

// An added change raises no level above its ceiling, and doesn't raise one that's already above it.
pub spec fn Day.adds_nothing_above(self, ceiling: Levels) -> Bool {
  if @is_change_added {
    every ion: Ion {
      @before_dosing.get(ion) <= max(@start.get(ion), ceiling.get(ion)) + 1e-6
    }
  }
}

// The day has no water change that would move this ion off its target.
pub spec fn Day.leaves_alone(self, target: Levels, ion: Ion) -> Bool {
  if @water_change is some(change) { change.matches(target, ion) }
}

// The ion is at its target all day, and gets exactly what's consumed.
pub spec fn Day.is_steady(self, tank: Tank, ion: Ion) -> Bool {
  target = tank.target.get(ion)
  @start.get(ion) == target
    and @before_dosing.get(ion) == target
    and @end.get(ion) == target
    and @dose.get(ion) == tank.consumption.get(ion)
}
