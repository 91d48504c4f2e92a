// Water that the keeper offers, which a plan may use to bring a high level down.

import ./levels { Ion, Levels }
import ./problem { Problem }
import ./tank { are_levels, is_level }

pub data Offer {
  // The levels of the new water.
  salt_mix: Levels,
  // The smallest and the largest change that the keeper is willing to make.
  least_liters: F64,
  most_liters: F64,
  // An added change is at least this many days after the one before it, whether listed or added.
  interval_days: Int,
}

internal fn Offer.check(self, tank_liters: F64) fails Problem {
  claim succeeds == @is_valid(tank_liters)
  claim if fails problem { @has_mistake(tank_liters, problem) }

  if not @least_liters > 0.0 { fail :bad_offer_least }
  if not @least_liters <= @most_liters <= tank_liters { fail :bad_offer_most }
  if @interval_days < 1 { fail :bad_offer_interval }
  for ion in Ion.all {
    if not is_level(@salt_mix.get(ion)) { fail :bad_offer_salt_mix(ion) }
  }
}

pub spec fn Offer.is_valid(self, tank_liters: F64) -> Bool {
  0.0 < @least_liters <= @most_liters <= tank_liters
    and @interval_days >= 1
    and are_levels(@salt_mix)
}

// The number that this problem names is really out of range.
pub spec fn Offer.has_mistake(self, tank_liters: F64, problem: Problem) -> Bool {
  match problem {
    :bad_offer_least => not @least_liters > 0.0
    :bad_offer_most => not @least_liters <= @most_liters <= tank_liters
    :bad_offer_interval => @interval_days < 1
    :bad_offer_salt_mix(ion) => not 0.0 <= @salt_mix.get(ion) <= 1e6
    else => false
  }
}
