// The terms and lemmas that show how one day makes room for the next morning's water change.

part of day

// How far a level is from where it began, after this step and then this inflow.
spec fn Inflow.swing_after(self, level: F64, step: F64) -> F64 {
  (@level - level) * @share + step * (1.0 - @share)
}

// If the next morning's change keeps to the cap by itself, it does so with this day's move too.
pub spec fn Day.leaves_room_for(self, next_change: WaterChange?, tank: Tank, cap: Levels) -> Bool {
  if next_change is some(change) {
    every ion: Ion {
      leaves_room(
        @before_dosing.get(ion),
        @end.get(ion),
        change.level_after(@end, tank.liters, ion),
        cap.get(ion),
      )
    }
  }
}

spec fn leaves_room(level: F64, end: F64, after: F64, cap: F64) -> Bool {
  if (after - end).abs() <= cap + margin.accepted_change {
    (after - level).abs() <= cap + margin.overnight
  }
}

// This is more exact than keeps_within and blends_by_volume, so that two days' rounding together
// stays under a millionth.
pub spec fn Day.has_room_for_its_change(self, tank: Tank, cap: Levels) -> Bool {
  if @water_change is some(change) {
    every ion: Ion {
      is_within_cap(@start.get(ion), @before_dosing.get(ion), cap.get(ion))
        and (@before_dosing.get(ion) - change.level_after(@start, tank.liters, ion)).abs()
          <= margin.float_error
    }
  }
}

// The step and the inflow together go no further than the cap, or than the inflow does by itself.
spec fn Inflow.has_room_after(self, level: F64, step: F64, cap: F64) -> Bool {
  swing = @swing_after(level, step)
  swing.abs() <= cap + margin.ignored_at_most
    or swing.abs() <= (swing - step).abs() + margin.ignored_at_most
}

// The full step would pass the cap, and the shorter one still gets to it.
spec fn Inflow.cuts_short(self, level: F64, full_step: F64, step: F64, cap: F64) -> Bool {
  not is_uncapped(cap)
    and if full_step > 0.0 {
      @swing_after(level, full_step) > cap + margin.ignored_at_least
        and @swing_after(level, step) >= cap - margin.float_error
    } else {
      full_step < 0.0
        and @swing_after(level, full_step) < -cap - margin.ignored_at_least
        and @swing_after(level, step) <= -cap + margin.float_error
    }
}

proof fn held_step_leaves_room(level: F64, end: F64, step: F64, next: Inflow, cap: F64) {
  require is_level(level), is_level(end), is_level(cap), next.is_valid(), step.abs() <= cap
  require (end - level - step).abs() <= margin.ignored_at_most,
    next.has_room_after(level, step, cap)

  claim leaves_room(level, end, mix(end, next.level, next.share), cap)

  swing_has_two_parts(level, end, step, next)
}

proof fn held_step_loses_no_time(
  level: F64,
  end: F64,
  target: F64,
  full_step: F64,
  step: F64,
  next: Inflow,
  cap: F64,
) {
  require is_level(level), is_level(target), is_level(cap), next.is_valid()
  require is_between(end, level, target), (end - level - step).abs() <= margin.ignored_at_most
  require is_between(full_step, 0.0, target - level), is_between(step, 0.0, full_step)

  claim if next.cuts_short(level, full_step, step, cap) and end != target {
    must_hold_back(level, end, target, next.level, next.share, cap)
  }

  swing_has_two_parts(level, end, step, next)
  swing_grows_with_the_step(level, target, full_step, next)
  prove full_step.abs() <= 2e6 and step.abs() <= 2e6
  prove if full_step > 0.0 { level < target }
  prove if full_step < 0.0 { level > target }
  swing_is_small(level, step, next)
  swing_is_small(level, full_step, next)
}

proof fn swing_has_two_parts(level: F64, end: F64, step: F64, next: Inflow) {
  require is_level(level),
    is_level(end),
    next.is_valid(),
    (end - level - step).abs() <= margin.ignored_at_most

  claim (mix(end, next.level, next.share) - level - next.swing_after(level, step)).abs()
    <= margin.ignored_at_most + margin.float_error
}

proof fn swing_grows_with_the_step(level: F64, target: F64, step: F64, next: Inflow) {
  require is_level(level), is_level(target), next.is_valid(), is_between(step, 0.0, target - level)

  claim if step > 0.0 {
    mix(target, next.level, next.share) - level
      >= next.swing_after(level, step) - margin.float_error
  }

  claim if step < 0.0 {
    mix(target, next.level, next.share) - level
      <= next.swing_after(level, step) + margin.float_error
  }
}

pub proof fn room_is_enough(first: Day, second: Day, tank: Tank, cap: Levels) {
  require are_levels(cap),
    are_levels(first.before_dosing),
    are_levels(first.end),
    are_levels(second.before_dosing),
    identical(second.start, first.end)
  require first.keeps_within(cap), first.leaves_room_for(second.water_change, tank, cap)
  require second.keeps_within(cap),
    second.has_room_for_its_change(tank, cap),
    second.blends_by_volume(tank)

  claim first.leads_safely_into(second, cap)

  prove every ion: Ion {
    span_is_within_cap(
      first.before_dosing.get(ion),
      first.end.get(ion),
      second.before_dosing.get(ion),
      cap.get(ion),
    )
  } by {
    if second.water_change is some(change) {
      rounding_stays_small(
        first.before_dosing.get(ion),
        first.end.get(ion),
        change.level_after(first.end, tank.liters, ion),
        second.before_dosing.get(ion),
        cap.get(ion),
      )
    }
  }
}

proof fn rounding_stays_small(level: F64, end: F64, after: F64, blended: F64, cap: F64) {
  require is_level(level), is_level(end), is_level(blended), is_level(cap)
  require leaves_room(level, end, after, cap),
    is_within_cap(end, blended, cap),
    (blended - after).abs() <= margin.float_error

  claim (level - blended).abs() <= cap + 1e-6
}

// This only rules out an overflow, so any finite bounds would do.
proof fn swing_is_small(level: F64, step: F64, next: Inflow) {
  require is_level(level), step.abs() <= 2e6, next.is_valid()

  claim next.swing_after(level, step).abs() <= 1e7
}

// A day that was planned with no change in view is planned just the same once that change is
// listed, if the change keeps to the cap as an added one does. So listing an added change holds
// nothing back.
pub proof fn listing_holds_nothing_back(
  setup: Setup,
  number: Int,
  start: Levels,
  change: WaterChange?,
  next: WaterChange,
) {
  spec liters = setup.tank.liters

  require setup.is_valid(), are_levels(start), next.fits(liters)
  require if change is some(made) { made.fits(liters) }

  claim if plan_day(setup, number, start, change) returns alone and every ion: Ion {
    (next.level_after(alone.end, liters, ion) - alone.before_dosing.get(ion)).abs()
      <= setup.cap.get(ion) + margin.added_change
  } {
    identical(plan_day(setup, number, start, change, next), alone)
  } by {
    if change is some(made) {
      if blend_within(setup.cap, number, made, start, liters) returns level {
        moves_are_kept(setup, start, level, next)
      }
    } else {
      moves_are_kept(setup, start, start, next)
    }
  }
}

proof fn moves_are_kept(setup: Setup, start: Levels, level: Levels, next: WaterChange) {
  require setup.is_valid(), are_levels(start), are_levels(level), next.fits(setup.tank.liters)
  require every ion: Ion {
    is_within_cap(start.get(ion), level.get(ion), setup.cap.get(ion))
  }

  spec share = next.liters / setup.tank.liters
  claim every ion: Ion {
    alone = move_ion(setup, ion, start, level, none)
    after = mix(alone.end, next.salt_mix.get(ion), share)
    if (after - level.get(ion)).abs() <= setup.cap.get(ion) + margin.added_change {
      identical(move_ion(setup, ion, start, level, next), alone)
    }
  } by {
    move_is_kept(setup_of(setup, ion), start.get(ion), level.get(ion), Inflow {
      level: next.salt_mix.get(ion),
      share,
    })
  }

  prove 0.0 <= share <= 1.0
}

proof fn move_is_kept(setup: IonSetup, start: F64, level: F64, next: Inflow) {
  require setup.is_valid(), is_level(start), is_level(level), next.is_valid()
  require is_within_cap(start, level, setup.cap)

  spec alone = move_toward(setup, start, level, none)
  claim if (mix(alone.end, next.level, next.share) - level).abs()
      <= setup.cap + margin.added_change {
    identical(move_toward(setup, start, level, next), alone)
  }

  IonSetup { target, ceiling, consumption, cap, max_dose } = setup
  step = limit_step(step_toward(target, start, level, consumption, cap), consumption, max_dose)
  end = end_of_step(step, level, target, ceiling)
  fitting_step_is_not_cut(level, end, step, hold_back(step, level, next, cap), next, cap)
}

proof fn fitting_step_is_not_cut(
  level: F64,
  end: F64,
  step: F64,
  held: F64,
  next: Inflow,
  cap: F64,
) {
  require is_level(level), is_level(end), is_level(cap), next.is_valid(), step.abs() <= cap
  require if step > 0.0 { end - level - step >= -margin.one_operation }
  require if step < 0.0 { end - level - step <= margin.one_operation }

  claim if (mix(end, next.level, next.share) - level).abs() <= cap + margin.added_change {
    not next.cuts_short(level, step, held, cap)
  }
}
