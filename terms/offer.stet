// The terms that the claims in offer.stet are written in.

part of offer

pub spec fn Offer.is_valid(self, tank_liters: F64) -> Bool {
  0.0 < @least_liters <= @most_liters <= tank_liters
    and @interval_days >= 1
    and @first_day >= 1
    and are_levels(@salt_mix)
}

// The number that this problem names is really out of range.
pub spec fn Offer.has_mistake(self, tank_liters: F64, problem: Problem) -> Bool {
  match problem {
    :bad_offer_least => not @least_liters > 0.0
    :bad_offer_most => not @least_liters <= @most_liters <= tank_liters
    :bad_offer_interval => @interval_days < 1
    :bad_offer_first_day => @first_day < 1
    :bad_offer_salt_mix(ion) => not 0.0 <= @salt_mix.get(ion) <= 1e6
    else => false
  }
}

spec fn Morning.is_valid(self) -> Bool {
  are_levels(@levels) and are_levels(@yesterday) and are_levels(@floor)
}

// A change is added only for a stuck level, and only if it's harmless. It's of the right size, and
// it's left out only if there's no room for the least.
internal spec fn Offer.calls_for(
  self,
  added: WaterChange?,
  morning: Morning,
  setup: Setup,
) -> Bool {
  (if added is some(change) {
    change.day == morning.day
      and @covers(change)
      and @has_stuck_level(morning.levels, setup)
      and morning.has_room_for(change, setup)
      and morning.can_dose_back(change, setup.tank)
  }) and if is_realistic_size(setup.tank.liters) { @is_best(added, morning, setup) }
}

spec fn Offer.is_best(self, added: WaterChange?, morning: Morning, setup: Setup) -> Bool {
  opaque

  now = morning.levels
  match added {
    some(change) => {
      share = change.liters / setup.tank.liters
      is_needed = any ion: Ion {
        @is_stuck(ion, now, setup)
          and @level_after(share, now, ion) >= setup.ceiling.get(ion) - 1e-6
      }

      is_enough = every ion: Ion {
        if @is_stuck(ion, now, setup) {
          @level_after(share, now, ion) <= setup.ceiling.get(ion) + margin.float_error
        }
      }

      (change.liters == @least_liters or is_needed)
        and (change.liters == @most_liters or is_enough or @meets_a_bound(share, morning, setup))
    }
    none => not @has_stuck_level(now, setup)
      or @meets_a_bound(@least_liters / setup.tank.liters, morning, setup)
  }
}

spec fn Offer.level_after(self, share: F64, now: Levels, ion: Ion) -> F64 {
  mix(now.get(ion), @salt_mix.get(ion), share)
}

// This share of the offered water takes some ion as far as the cap, ceiling or floor lets it go.
spec fn Offer.meets_a_bound(self, share: F64, morning: Morning, setup: Setup) -> Bool {
  any ion: Ion { @meets_bound_of(ion, share, morning, setup) }
}

spec fn Offer.meets_bound_of(self, ion: Ion, share: F64, morning: Morning, setup: Setup) -> Bool {
  is_at_bound(
    share,
    morning.levels.get(ion),
    @salt_mix.get(ion),
    morning.lower_bound(ion, setup),
    morning.upper_bound(ion, setup),
  )
}

// Each level's floor is as far under "back" as its limit can raise it in the interval's days.
internal spec fn Offer.floors(self, now: Levels, setup: Setup) -> Levels {
  Levels {
    calcium: @floor_of(:calcium, now, setup),
    alkalinity: @floor_of(:alkalinity, now, setup),
    magnesium: @floor_of(:magnesium, now, setup),
  }
}

spec fn Offer.floor_of(self, ion: Ion, now: Levels, setup: Setup) -> F64 {
  back = min(now.get(ion), setup.tank.target.get(ion))
  back - min(
    rise_of(setup.max_dose.get(ion), setup.tank.consumption.get(ion)) * F64(@interval_days),
    back,
  )
}

// How far a day on the whole limit raises a level.
internal spec fn rise_of(max_dose: F64, consumption: F64) -> F64 {
  if max_dose - consumption <= (consumption + 1.0) * margin.last_bits {
    0.0
  } else {
    max_dose - consumption
  }
}

// An added change has to leave each level between two bounds, set by its cap, floor and ceiling.
spec fn Morning.lower_bound(self, ion: Ion, setup: Setup) -> F64 {
  max(max(@levels.get(ion), @yesterday.get(ion)) - setup.cap.get(ion), @floor.get(ion))
}

spec fn Morning.upper_bound(self, ion: Ion, setup: Setup) -> F64 {
  level = @levels.get(ion)
  min(min(level, @yesterday.get(ion)) + setup.cap.get(ion), max(level, setup.ceiling.get(ion)))
}

// A bound only counts if one of the two waters is beyond it, so a level can't be blamed for resting
// at its ceiling.
spec fn is_at_bound(share: F64, level: F64, fresh: F64, low: F64, high: F64) -> Bool {
  (max(level, fresh) > high + margin.float_error and mix(level, fresh, share) >= high - 1e-6)
    or (min(level, fresh) < low - margin.float_error and mix(level, fresh, share) <= low + 1e-6)
}

// The change is of the offered water, and of a size that was offered.
internal spec fn Offer.covers(self, change: WaterChange) -> Bool {
  identical(change.salt_mix, @salt_mix) and @least_liters <= change.liters <= @most_liters
}

spec fn Offer.has_stuck_level(self, now: Levels, setup: Setup) -> Bool {
  any ion: Ion { @is_stuck(ion, now, setup) }
}

// A level that would end within a ten-millionth of its ceiling is taken to get there.
spec fn Offer.is_stuck(self, ion: Ion, now: Levels, setup: Setup) -> Bool {
  now.get(ion) - setup.ceiling.get(ion) - F64(@interval_days) * setup.tank.consumption.get(ion)
      > margin.ignored
    and @salt_mix.get(ion) < setup.ceiling.get(ion)
    and setup.tank.consumption.get(ion) < setup.cap.get(ion)
}

internal spec fn Morning.has_room_for(self, change: WaterChange, setup: Setup) -> Bool {
  every ion: Ion {
    is_harmless(
      change.level_after(@levels, setup.tank.liters, ion),
      @levels.get(ion),
      @yesterday.get(ion),
      setup.ceiling.get(ion),
      setup.cap.get(ion),
    )
  }
}

internal spec fn Morning.can_dose_back(self, change: WaterChange, tank: Tank) -> Bool {
  every ion: Ion {
    change.level_after(@levels, tank.liters, ion) >= @floor.get(ion) - margin.added_change
  }
}

// A change to `after` keeps to the cap over 24 hours, and raises nothing to above its ceiling.
spec fn is_harmless(after: F64, level: F64, yesterday: F64, ceiling: F64, cap: F64) -> Bool {
  (after - level).abs() <= cap + margin.added_change
    and (after - yesterday).abs() <= cap + margin.added_change
    and after <= max(level, ceiling) + margin.added_change
}
