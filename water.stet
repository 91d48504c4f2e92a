// Planned water changes, and what they do to the tank's levels.

import ./levels { Ion, Levels, is_between }
import ./problem { Problem }
import ./tank { are_levels, is_level }
import ./terms/margin

// A change is made at the start of its day, before that day's dose.
pub data WaterChange {
  // The plan's first day is 1.
  day: Int,
  // How much of the tank's water is replaced.
  liters: F64,
  // The levels of the new water.
  salt_mix: Levels,
}

// Checks the changes, which may be in any order, and files them by day.
pub fn by_day(changes: [WaterChange], tank_liters: F64, max_days: Int) -> Map<Int, WaterChange>
    fails Problem {
  claim succeeds == are_valid(changes, tank_liters, max_days)
  claim if fails problem { have_mistake(changes, tank_liters, max_days, problem) }
  claim if succeeds {
    every change in changes {
      change.day >= 1 and change.day <= max_days and identical(result.get(change.day), some(change))
    }
  }

  claim if succeeds {
    every day, change in result {
      change.day == day and change.fits(tank_liters) and any listed in changes { listed.day == day }
    }
  }

  var calendar = Map<Int, WaterChange>()
  for at, change in changes {
    // Each change that has been filed passed all of the checks below.
    invariant are_valid(changes[..at], tank_liters, max_days)
    invariant every done in 0..at {
      identical(calendar.get(changes[done].day), some(changes[done]))
    }

    invariant every day, filed in calendar {
      filed.day == day
        and filed.fits(tank_liters)
        and any done in 0..at { changes[done].day == day }
    }

    day = change.day
    if not 1 <= day <= max_days { fail :bad_change_day(day) }

    // Two changes would blend differently if they were made together or one after the other.
    if calendar.has(day) { fail :two_changes_on(day) }
    if not 0.0 <= change.liters <= tank_liters { fail :bad_change_volume(day) }
    for ion in Ion.all {
      if not is_level(change.salt_mix.get(ion)) { fail :bad_salt_mix(day, ion) }
    }

    calendar[day] = change
  }

  calendar
}

// Returns a tank's levels just after this change.
internal fn WaterChange.blend(self, start: Levels, tank_liters: F64) -> Levels {
  proved require 0.0 < tank_liters <= F64.max_value(), @fits(tank_liters), are_levels(start)

  claim are_levels(result)
  claim @blends(start, tank_liters, result)
  claim @blends_exactly(start, result)
  claim every ion: Ion {
    (result.get(ion) - @level_after(start, tank_liters, ion)).abs() <= margin.float_error
  }

  claim every ion: Ion {
    (result.get(ion) - start.get(ion)).abs() <= @swing(start, tank_liters, ion) + margin.float_error
  }

  // In this form, new water that matches the tank's leaves its levels exactly as they were.
  share = @liters / tank_liters
  mixed = start + (@salt_mix - start) * share
  prove 0.0 <= share <= 1.0
  proof mixing_is_by_share(start.calcium, @salt_mix.calcium, share)
  proof mixing_is_by_share(start.alkalinity, @salt_mix.alkalinity, share)
  proof mixing_is_by_share(start.magnesium, @salt_mix.magnesium, share)

  // Rounding could put that just beyond one of the two waters.
  mixed.at_least(start.at_most(@salt_mix)).at_most(start.at_least(@salt_mix))
}

pub spec fn are_valid(changes: [WaterChange], tank_liters: F64, max_days: Int) -> Bool {
  every at, change in changes {
    1 <= change.day <= max_days
      and change.fits(tank_liters)
      and every earlier in 0..at { changes[earlier].day != change.day }
  }
}

// A change on the day that this problem names really has that problem.
pub spec fn have_mistake(
  changes: [WaterChange],
  tank_liters: F64,
  max_days: Int,
  problem: Problem,
) -> Bool {
  any at, change in changes {
    match problem {
      :bad_change_day(day) => change.day == day and not 1 <= day <= max_days
      :two_changes_on(day) => change.day == day
        and any earlier in 0..at { changes[earlier].day == day }
      :bad_change_volume(day) => change.day == day and not 0.0 <= change.liters <= tank_liters
      :bad_salt_mix(day, ion) => change.day == day and not 0.0 <= change.salt_mix.get(ion) <= 1e6
      else => false
    }
  }
}

pub spec fn WaterChange.fits(self, tank_liters: F64) -> Bool {
  0.0 <= @liters <= tank_liters and are_levels(@salt_mix)
}

// Each water counts for its share of the tank's volume, to within a millionth of a ppm or a dKH.
pub spec fn WaterChange.blends(self, start: Levels, tank_liters: F64, blended: Levels) -> Bool {
  every ion: Ion {
    is_blend(blended.get(ion), start.get(ion), @salt_mix.get(ion), @liters / tank_liters)
  }
}

// With no allowance for rounding, a blend is between its two waters, and a change that brings
// nothing new leaves the level as it was.
pub spec fn WaterChange.blends_exactly(self, start: Levels, blended: Levels) -> Bool {
  every ion: Ion {
    is_between(blended.get(ion), start.get(ion), @salt_mix.get(ion))
      and if @matches(start, ion) { blended.get(ion) == start.get(ion) }
  }
}

// The new water has the same level of this ion, or there's none of it.
pub spec fn WaterChange.matches(self, levels: Levels, ion: Ion) -> Bool {
  @salt_mix.get(ion) == levels.get(ion) or @liters == 0.0
}

// How far this change moves an ion, up or down, in a tank with these levels.
pub spec fn WaterChange.swing(self, levels: Levels, tank_liters: F64, ion: Ion) -> F64 {
  (@salt_mix.get(ion) - levels.get(ion)).abs() * (@liters / tank_liters)
}

// Where this change takes an ion, in a tank with these levels.
pub spec fn WaterChange.level_after(self, levels: Levels, tank_liters: F64, ion: Ion) -> F64 {
  mix(levels.get(ion), @salt_mix.get(ion), @liters / tank_liters)
}

pub spec fn mix(tank: F64, fresh: F64, share: F64) -> F64 { tank + (fresh - tank) * share }

spec fn is_blend(level: F64, tank: F64, fresh: F64, share: F64) -> Bool {
  (level - (tank * (1.0 - share) + fresh * share)).abs() <= 1e-6
}

proof fn mixing_is_by_share(tank: F64, fresh: F64, share: F64) {
  require is_level(tank), is_level(fresh), 0.0 <= share <= 1.0

  spec mixed = tank + (fresh - tank) * share
  claim is_blend(min(max(mixed, min(tank, fresh)), max(tank, fresh)), tank, fresh, share)
  claim (min(max(mixed, min(tank, fresh)), max(tank, fresh)) - tank).abs()
    <= (fresh - tank).abs() * share + margin.float_error
  claim (min(max(mixed, min(tank, fresh)), max(tank, fresh)) - mix(tank, fresh, share)).abs()
    <= margin.float_error
}

pub proof fn nearer_water_swings_less(
  change: WaterChange,
  tank_liters: F64,
  near: Levels,
  far: Levels,
  ion: Ion,
) {
  require 0.0 < tank_liters <= F64.max_value(), change.fits(tank_liters)
  require are_levels(near), are_levels(far)

  claim if is_between(near.get(ion), change.salt_mix.get(ion), far.get(ion)) {
    change.swing(near, tank_liters, ion) <= change.swing(far, tank_liters, ion)
  }

  prove 0.0 <= change.liters / tank_liters <= 1.0

  scaling_keeps_order(
    change.salt_mix.get(ion),
    near.get(ion),
    far.get(ion),
    change.liters / tank_liters,
  )
}

proof fn scaling_keeps_order(salt: F64, near: F64, far: F64, share: F64) {
  require is_level(salt), is_level(near), is_level(far), 0.0 <= share <= 1.0

  claim if is_between(near, salt, far) { (salt - near).abs() * share <= (salt - far).abs() * share }
}
