// Water that the keeper offers, which a plan may use to bring a high level down.

part terms/offer, proofs/offers

import ./levels { Ion, Levels, is_between }
import ./problem { Problem }
import ./rounding { is_about_at_most, rounding, slack }
import ./setup { Setup }
import ./tank { Tank, are_levels, is_level }
import ./terms/margin
import ./terms/ranges { is_realistic_size }
import ./water { WaterChange, mix }

pub data Offer {
  // The levels of the new water.
  salt_mix: Levels,
  // The smallest and the largest change that the keeper is willing to make.
  least_liters: F64,
  most_liters: F64,
  // An added change is at least this many days after the one before it, whether listed or added.
  interval_days: Int,
  // No change is added before this day. A plan can't know of one that was made before its day 1.
  first_day: Int = 1,
}

internal fn Offer.check(self, tank_liters: F64) fails Problem {
  claim succeeds == @is_valid(tank_liters)
  claim if fails problem { @has_mistake(tank_liters, problem) }

  if not @least_liters > 0.0 { fail :bad_offer_least }
  if not @least_liters <= @most_liters <= tank_liters { fail :bad_offer_most }
  if @interval_days < 1 { fail :bad_offer_interval }
  if @first_day < 1 { fail :bad_offer_first_day }
  for ion in Ion.all {
    if not is_level(@salt_mix.get(ion)) { fail :bad_offer_salt_mix(ion) }
  }
}

// What decides how much water a morning needs, and has room for.
internal data Morning {
  day: Int,
  levels: Levels,
  // The levels before the previous day's dosing, 24 hours ago. On day 1 they're the same as levels.
  yesterday: Levels,
  // If a change left a level below this, its limit couldn't dose it back within the interval.
  floor: Levels,
}

// Returns the lowest that a change may leave these levels, if max_dose is to bring them back within
// the interval. A change keeps to the cap, so the cap never holds that up.
internal fn Offer.floor_for(self, now: Levels, setup: Setup) -> Levels {
  proved require setup.is_valid(), @is_valid(setup.tank.liters), are_levels(now)

  claim identical(result, @floors(now, setup)) and are_levels(result)

  used = setup.tank.consumption
  rise = Levels {
    calcium: daily_rise(setup.max_dose.calcium, used.calcium),
    alkalinity: daily_rise(setup.max_dose.alkalinity, used.alkalinity),
    magnesium: daily_rise(setup.max_dose.magnesium, used.magnesium),
  }

  back = now.at_most(setup.tank.target)
  back - (rise * F64(@interval_days)).at_most(back)
}

// What's left over only by rounding raises nothing, however long the interval is.
fn daily_rise(max_dose: F64, consumption: F64) -> F64 {
  if is_about_at_most(max_dose, consumption) { 0.0 } else { max_dose - consumption }
}

// Returns the change to add on this morning, if a level is stuck and there's room for the least.
internal fn Offer.change_for(self, morning: Morning, setup: Setup) -> WaterChange? {
  proved require setup.is_valid(), @is_valid(setup.tank.liters), morning.is_valid()

  claim @calls_for(result, morning, setup)

  // The floors are left out at first, so that a limit that's only just enough changes nothing.
  uncut = @change_within(morning.without_floors(), setup)
  proof floors_only_cut(self, uncut, morning, setup)
  change = try uncut
  blended = change.blend(morning.levels, setup.tank.liters)
  if Ion.all.all(ion => blended.get(ion) >= morning.floor.get(ion) - slack) {
    proof blend_is_above_floors(morning, change, blended, setup.tank)
    return change
  }

  @change_within(morning, setup)
}

fn Morning.without_floors(self) -> Morning {
  Morning { ..self, floor: Levels { calcium: 0.0, alkalinity: 0.0, magnesium: 0.0 } }
}

// Sizes a change to what's needed, and cuts it to the cap, the ceilings and this morning's floors.
fn Offer.change_within(self, morning: Morning, setup: Setup) -> WaterChange? {
  proved require setup.is_valid(), @is_valid(setup.tank.liters), morning.is_valid()

  claim @calls_for(result, morning, setup)

  (now, yesterday) = (morning.levels, morning.yesterday)
  needs = Levels {
    calcium: @share_needed(:calcium, now, setup),
    alkalinity: @share_needed(:alkalinity, now, setup),
    magnesium: @share_needed(:magnesium, now, setup),
  }

  // The change has to leave each level from `low` to `high`.
  low = (now.at_least(yesterday) - setup.cap).at_least(morning.floor)
  high = (now.at_most(yesterday) + setup.cap).at_most(now.at_least(setup.ceiling))
  proof bounds_are_ranges(morning, setup, low, high)
  allows = Levels {
    calcium: share_allowed(now.calcium, @salt_mix.calcium, low.calcium, high.calcium),
    alkalinity: share_allowed(
      now.alkalinity, @salt_mix.alkalinity, low.alkalinity, high.alkalinity,
    ),
    magnesium: share_allowed(now.magnesium, @salt_mix.magnesium, low.magnesium, high.magnesium),
  }

  needed = max(needs.calcium, max(needs.alkalinity, needs.magnesium))
  share = min(needed, min(allows.calcium, min(allows.alkalinity, allows.magnesium)))
  prove @has_shares(needs, allows, morning, setup) and is_cut(share, needs, allows)
  proof if share == 0.0 { no_share_is_best(self, morning, setup, needs, allows) }

  if share == 0.0 { return none }

  // If there's room for less than the least, the least won't fit, unless only rounding is missing.
  liters = (share * setup.tank.liters).clamp(@least_liters, @most_liters)
  change = WaterChange { day: morning.day, liters, salt_mix: @salt_mix }
  blended = change.blend(now, setup.tank.liters)
  proof if is_realistic_size(setup.tank.liters) {
    liters_are_the_share(self, share, setup.tank.liters)
    size_is_best(self, morning, setup, needs, allows, share, change)
    misfit_is_best(self, morning, setup, needs, allows, share, change, blended)
  }

  if not blended.is_in_range(low - slack, high + slack) { return none }
  proof blend_is_harmless(morning, change, blended, setup)
  change
}

// Returns the share of the tank's water that would bring a stuck level to its ceiling, or 0 if the
// level isn't stuck.
fn Offer.share_needed(self, ion: Ion, now: Levels, setup: Setup) -> F64 {
  proved require setup.is_valid(), @is_valid(setup.tank.liters), are_levels(now)

  claim 0.0 <= result <= 1.0
  claim (result > 0.0) == @is_stuck(ion, now, setup)
  claim if result > 0.0 {
    @salt_mix.get(ion) < now.get(ion)
      and lands_on(result, now.get(ion), @salt_mix.get(ion), setup.ceiling.get(ion))
  }

  excess = now.get(ion) - setup.ceiling.get(ion)
  consumption = setup.tank.consumption.get(ion)
  is_stuck = excess - F64(@interval_days) * consumption > rounding
    and @salt_mix.get(ion) < setup.ceiling.get(ion)
    and consumption < setup.cap.get(ion)
  proof if is_stuck {
    dividing_lands(now.get(ion), @salt_mix.get(ion), setup.ceiling.get(ion))
  }

  if is_stuck { excess / (now.get(ion) - @salt_mix.get(ion)) } else { 0.0 }
}

// Returns the largest share of fresh water that leaves this level from low to high.
fn share_allowed(level: F64, fresh: F64, low: F64, high: F64) -> F64 {
  proved require is_level(level), is_level(fresh), is_range(low, high)

  claim is_most_allowed(result, level, fresh, low, high)

  if low - slack <= fresh <= high + slack { return 1.0 }

  // Room that's only there by rounding mustn't let in a tiny change, and use up an interval.
  room = if fresh > high + slack { high - level } else { level - low }
  if room <= slack { 0.0 } else { room / (fresh - level).abs() }
}
