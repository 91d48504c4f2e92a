// The lemmas that show that an added change is harmless, and of the right size.

part of offer

// How far a level may miss the goal that its share was worked out for.
const landing_error = 3e-9

// How far a level may move when its share is off by two share_errors. With landing_error, it has to
// stay under a float_error.
const drift = 5e-9

// A blend that misses a bound by `slack` misses it by this much on paper: two float_errors less.
const clear_miss = 3e-8

// A cap can take a lower bound below 0.
spec fn is_range(low: F64, high: F64) -> Bool { -1e6 <= low <= 1e6 and 0.0 <= high <= 1e6 }

spec fn Morning.holds(self, ion: Ion, level: F64, setup: Setup) -> Bool {
  @lower_bound(ion, setup) - slack <= level <= @upper_bound(ion, setup) + slack
}

// The code works out all three ions' bounds at once, and the claims take one ion at a time.
proof fn bounds_are_ranges(morning: Morning, setup: Setup, low: Levels, high: Levels) {
  spec (now, yesterday) = (morning.levels, morning.yesterday)

  require setup.is_valid(), morning.is_valid()
  require identical(low, (now.at_least(yesterday) - setup.cap).at_least(morning.floor))
  require identical(high, (now.at_most(yesterday) + setup.cap).at_most(now.at_least(setup.ceiling)))

  claim every ion: Ion {
    identical(low.get(ion), morning.lower_bound(ion, setup))
      and identical(high.get(ion), morning.upper_bound(ion, setup))
      and is_range(low.get(ion), high.get(ion))
  }
}

proof fn blend_is_harmless(morning: Morning, change: WaterChange, blended: Levels, setup: Setup) {
  require setup.is_valid(), morning.is_valid(), are_levels(blended)
  require every ion: Ion { morning.holds(ion, blended.get(ion), setup) }
  require every ion: Ion {
    (blended.get(ion) - change.level_after(morning.levels, setup.tank.liters, ion)).abs()
      <= margin.float_error
  }

  claim morning.has_room_for(change, setup) and morning.can_dose_back(change, setup.tank)

  (now, yesterday) = (morning.levels, morning.yesterday)
  prove every ion: Ion {
    is_harmless(
      change.level_after(now, setup.tank.liters, ion),
      now.get(ion),
      yesterday.get(ion),
      setup.ceiling.get(ion),
      setup.cap.get(ion),
    )
      and change.level_after(now, setup.tank.liters, ion)
        >= morning.floor.get(ion) - margin.added_change
  } by {
    range_is_harmless(
      change.level_after(now, setup.tank.liters, ion),
      blended.get(ion),
      now.get(ion),
      yesterday.get(ion),
      morning.floor.get(ion),
      setup.ceiling.get(ion),
      setup.cap.get(ion),
    )
  }
}

proof fn range_is_harmless(
  after: F64,
  blended: F64,
  level: F64,
  yesterday: F64,
  floor: F64,
  ceiling: F64,
  cap: F64,
) {
  require is_level(blended), is_level(level), is_level(yesterday), is_level(ceiling), is_level(cap)
  require (blended - after).abs() <= margin.float_error
  require is_level(floor), blended >= max(max(level, yesterday) - cap, floor) - slack
  require blended <= min(min(level, yesterday) + cap, max(level, ceiling)) + slack

  claim is_harmless(after, level, yesterday, ceiling, cap) and after >= floor - margin.added_change
}

proof fn blend_is_above_floors(morning: Morning, change: WaterChange, blended: Levels, tank: Tank) {
  require are_levels(blended), are_levels(morning.floor)
  require every ion: Ion {
    blended.get(ion) >= morning.floor.get(ion) - slack
      and (blended.get(ion) - change.level_after(morning.levels, tank.liters, ion)).abs()
        <= margin.float_error
  }

  claim morning.can_dose_back(change, tank)
}

// What's called for with no floors is called for with them, unless it goes under one.
proof fn floors_only_cut(offer: Offer, added: WaterChange?, morning: Morning, setup: Setup) {
  require setup.is_valid(), morning.is_valid()
  require offer.calls_for(added, morning.without_floors(), setup)

  claim (added is some(change) and not morning.can_dose_back(change, setup.tank))
    or offer.calls_for(added, morning, setup)

  share =
    (if added is some(change) { change.liters } else { offer.least_liters }) / setup.tank.liters
  prove every ion: Ion {
    if offer.meets_bound_of(ion, share, morning.without_floors(), setup) {
      offer.meets_bound_of(ion, share, morning, setup)
    }
  } by {
    higher_floor_is_met_too(
      morning.without_floors().lower_bound(ion, setup),
      morning.lower_bound(ion, setup),
    )
  }
}

proof fn higher_floor_is_met_too(low: F64, higher: F64) {
  require 0.0 <= low <= higher <= 1e6

  claim low - margin.float_error <= higher - margin.float_error and low + 1e-6 <= higher + 1e-6
}

internal proof fn stuck_level_is_high(offer: Offer, now: Levels, setup: Setup) {
  require setup.is_valid(), offer.is_valid(setup.tank.liters), are_levels(now)
  require offer.has_stuck_level(now, setup)

  claim any ion: Ion { now.get(ion) > setup.ceiling.get(ion) }
}

// This share of fresh water takes the level to the goal.
spec fn lands_on(share: F64, level: F64, fresh: F64, goal: F64) -> Bool {
  (mix(level, fresh, share) - goal).abs() <= landing_error
}

proof fn dividing_lands(level: F64, fresh: F64, ceiling: F64) {
  require is_level(level),
    is_level(fresh),
    is_level(ceiling),
    fresh < ceiling,
    level - ceiling > margin.ignored

  claim lands_on((level - ceiling) / (level - fresh), level, fresh, ceiling)
}

spec fn is_most_allowed(share: F64, level: F64, fresh: F64, low: F64, high: F64) -> Bool {
  0.0 <= share <= 1.0
    and if fresh > high + slack {
      if share == 0.0 {
        high - level <= slack
      } else {
        level < high and lands_on(share, level, fresh, high)
      }
    } else if fresh < low - slack {
      if share == 0.0 {
        level - low <= slack
      } else {
        level > low and lands_on(share, level, fresh, low)
      }
    } else {
      share == 1.0
    }
}

// Each ion's `needs` and `allows` are the shares that share_needed and share_allowed give it.
spec fn Offer.has_shares(
  self,
  needs: Levels,
  allows: Levels,
  morning: Morning,
  setup: Setup,
) -> Bool {
  setup.is_valid() and morning.is_valid() and @is_valid(setup.tank.liters) and every ion: Ion {
    (level, fresh) = (morning.levels.get(ion), @salt_mix.get(ion))
    0.0 <= needs.get(ion) <= 1.0
      and (needs.get(ion) > 0.0) == @is_stuck(ion, morning.levels, setup)
      and (if needs.get(ion) > 0.0 {
        fresh < level and lands_on(needs.get(ion), level, fresh, setup.ceiling.get(ion))
      })
      and is_range(morning.lower_bound(ion, setup), morning.upper_bound(ion, setup))
      and is_most_allowed(
        allows.get(ion),
        level,
        fresh,
        morning.lower_bound(ion, setup),
        morning.upper_bound(ion, setup),
      )
  }
}

// This is the largest share that any ion needs, cut to the smallest that any allows.
spec fn is_cut(share: F64, needs: Levels, allows: Levels) -> Bool {
  0.0 <= share <= 1.0
    and (every ion: Ion { share <= allows.get(ion) })
    and (any ion: Ion { share <= needs.get(ion) })
    and ((every ion: Ion { needs.get(ion) <= share })
      or any ion: Ion { share == allows.get(ion) and share < 1.0 })
}

proof fn no_share_is_best(
  offer: Offer,
  morning: Morning,
  setup: Setup,
  needs: Levels,
  allows: Levels,
) {
  require offer.has_shares(needs, allows, morning, setup), is_cut(0.0, needs, allows)

  claim offer.is_best(none, morning, setup)

  least = offer.least_liters / setup.tank.liters
  prove 0.0 <= least <= 1.0
  bounds_are_met(offer, morning, setup, needs, allows, least)
  prove every ion: Ion {
    if allows.get(ion) == 0.0 { offer.meets_bound_of(ion, least, morning, setup) }
  } by {
    prove if allows.get(ion) == 0.0 { least >= allows.get(ion) - margin.share_error }
  }
}

proof fn bounds_are_met(
  offer: Offer,
  morning: Morning,
  setup: Setup,
  needs: Levels,
  allows: Levels,
  share: F64,
) {
  require offer.has_shares(needs, allows, morning, setup), 0.0 <= share <= 1.0

  claim every ion: Ion {
    if allows.get(ion) < 1.0 and share >= allows.get(ion) - margin.share_error {
      offer.meets_bound_of(ion, share, morning, setup)
    }
  } by {
    bound_is_met(
      share,
      allows.get(ion),
      morning.levels.get(ion),
      offer.salt_mix.get(ion),
      morning.lower_bound(ion, setup),
      morning.upper_bound(ion, setup),
    )
  }
}

proof fn bound_is_met(share: F64, allowed: F64, level: F64, fresh: F64, low: F64, high: F64) {
  require is_level(level), is_level(fresh), is_range(low, high), 0.0 <= share <= 1.0
  require is_most_allowed(allowed, level, fresh, low, high)

  claim if allowed < 1.0 and share >= allowed - margin.share_error {
    is_at_bound(share, level, fresh, low, high)
  }

  slack_is_clear(low, high)
  more_water_moves_further(level, fresh, allowed, share)
  blend_is_between(level, fresh, share)
}

proof fn slack_is_clear(low: F64, high: F64) {
  require is_range(low, high)

  claim low - slack <= low - margin.float_error and high + margin.float_error <= high + slack
}

proof fn more_water_moves_further(level: F64, fresh: F64, less: F64, more: F64) {
  require is_level(level), is_level(fresh), 0.0 <= less <= 1.0, 0.0 <= more <= 1.0

  claim if less <= more + 2.0 * margin.share_error and fresh >= level {
    mix(level, fresh, less) <= mix(level, fresh, more) + drift
  }

  claim if less <= more + 2.0 * margin.share_error and fresh <= level {
    mix(level, fresh, less) >= mix(level, fresh, more) - drift
  }
}

proof fn blend_is_between(level: F64, fresh: F64, share: F64) {
  require is_level(level), is_level(fresh), 0.0 <= share <= 1.0

  claim min(level, fresh) - margin.one_operation
    <= mix(level, fresh, share)
    <= max(level, fresh) + margin.one_operation
}

// Apart from the offer's least and most, the liters are that share of the tank.
spec fn Offer.measures(self, liters: F64, share: F64, tank_liters: F64) -> Bool {
  poured = liters / tank_liters
  0.0 <= @least_liters / tank_liters <= poured <= 1.0
    and (liters == @least_liters or poured <= share + margin.share_error)
    and (liters == @most_liters or poured >= share - margin.share_error)
}

proof fn liters_are_the_share(offer: Offer, share: F64, tank_liters: F64) {
  require offer.is_valid(tank_liters), 0.0 <= share <= 1.0, is_realistic_size(tank_liters)

  claim offer.measures(
    (share * tank_liters).clamp(offer.least_liters, offer.most_liters),
    share,
    tank_liters,
  )
}

proof fn size_is_best(
  offer: Offer,
  morning: Morning,
  setup: Setup,
  needs: Levels,
  allows: Levels,
  share: F64,
  change: WaterChange,
) {
  require offer.has_shares(needs, allows, morning, setup)
  require is_cut(share, needs, allows), share > 0.0
  require offer.measures(change.liters, share, setup.tank.liters)

  claim offer.is_best(some(change), morning, setup)

  (now, poured) = (morning.levels, change.liters / setup.tank.liters)
  bounds_are_met(offer, morning, setup, needs, allows, poured)
  prove every ion: Ion {
    if needs.get(ion) > 0.0 {
      level = offer.level_after(poured, now, ion)
      (if share <= needs.get(ion) and poured <= share + margin.share_error {
        level >= setup.ceiling.get(ion) - 1e-6
      })
        and if needs.get(ion) <= share and poured >= share - margin.share_error {
          level <= setup.ceiling.get(ion) + margin.float_error
        }
    }
  } by {
    if needs.get(ion) > 0.0 {
      need_is_met(
        poured,
        share,
        needs.get(ion),
        now.get(ion),
        offer.salt_mix.get(ion),
        setup.ceiling.get(ion),
      )
    }
  }
}

proof fn need_is_met(poured: F64, share: F64, needed: F64, level: F64, fresh: F64, ceiling: F64) {
  require is_level(level), is_level(fresh), is_level(ceiling), fresh < level
  require 0.0 <= poured <= 1.0,
    0.0 <= share <= 1.0,
    0.0 <= needed <= 1.0,
    lands_on(needed, level, fresh, ceiling)

  claim if share <= needed and poured <= share + margin.share_error {
    mix(level, fresh, poured) >= ceiling - 1e-6
  }

  claim if needed <= share and poured >= share - margin.share_error {
    mix(level, fresh, poured) <= ceiling + margin.float_error
  }
}

proof fn misfit_is_best(
  offer: Offer,
  morning: Morning,
  setup: Setup,
  needs: Levels,
  allows: Levels,
  share: F64,
  change: WaterChange,
  blended: Levels,
) {
  require offer.has_shares(needs, allows, morning, setup)
  require is_cut(share, needs, allows), share > 0.0
  require offer.measures(change.liters, share, setup.tank.liters), offer.covers(change)
  require change.blends_exactly(morning.levels, blended), are_levels(blended)
  require every ion: Ion {
    (blended.get(ion) - change.level_after(morning.levels, setup.tank.liters, ion)).abs()
      <= margin.float_error
  }

  claim (every ion: Ion { morning.holds(ion, blended.get(ion), setup) })
    or offer.is_best(none, morning, setup)

  (least, poured) = (offer.least_liters / setup.tank.liters, change.liters / setup.tank.liters)
  prove every ion: Ion {
    morning.holds(ion, blended.get(ion), setup) or offer.meets_bound_of(ion, least, morning, setup)
  } by {
    misfit_is_at_a_bound(
      least,
      poured,
      share,
      allows.get(ion),
      blended.get(ion),
      morning.levels.get(ion),
      offer.salt_mix.get(ion),
      morning.lower_bound(ion, setup),
      morning.upper_bound(ion, setup),
    )
  }
}

// More than the least is poured only if it's allowed, so then the level began beyond its bound.
proof fn misfit_is_at_a_bound(
  least: F64,
  poured: F64,
  share: F64,
  allowed: F64,
  blended: F64,
  level: F64,
  fresh: F64,
  low: F64,
  high: F64,
) {
  require is_level(level),
    is_level(fresh),
    is_range(low, high),
    is_most_allowed(allowed, level, fresh, low, high)
  require 0.0 <= least <= poured <= 1.0,
    0.0 < share <= allowed,
    poured == least or poured <= share + margin.share_error
  require is_between(blended, level, fresh),
    (blended - mix(level, fresh, poured)).abs() <= margin.float_error

  claim low - slack <= blended <= high + slack or is_at_bound(least, level, fresh, low, high)

  more_water_moves_further(level, fresh, poured, allowed)
  more_water_moves_further(level, fresh, least, poured)
  more_water_moves_further(level, fresh, poured, least)
  blend_is_between(level, fresh, least)
  blend_is_between(level, fresh, poured)
  prove poured == least or poured <= allowed + 2.0 * margin.share_error
  prove least <= poured + 2.0 * margin.share_error
    and if poured == least { poured <= least + 2.0 * margin.share_error }
  miss_is_clear(blended, mix(level, fresh, poured), low, high)
  slack_is_clear(low, high)
  prove if blended > high + slack and fresh > level { poured == least }
  prove if blended < low - slack and fresh < level { poured == least }
  prove if blended > high + slack { mix(level, fresh, least) >= high - 1e-6 }
  prove if blended < low - slack { mix(level, fresh, least) <= low + 1e-6 }
}

proof fn miss_is_clear(blended: F64, mixed: F64, low: F64, high: F64) {
  require is_level(blended), is_range(low, high), (blended - mixed).abs() <= margin.float_error

  claim if blended > high + slack { mixed > high + clear_miss }
  claim if blended < low - slack { mixed < low - clear_miss }
}
