// What the keeper knows about the tank, and the checks on those numbers.

import ./levels { Ion, Levels }
import ./problem { Problem }
import ./terms/ranges { is_realistic_size, is_up_to_unlimited }

// Nothing can be more than a million parts per million. The same number serves for dKH.
pub const max_level = 1_000_000.0

// No reef could live above these, so a higher target is a mistake, such as alkalinity in ppm.
const max_target = Levels { calcium: 800.0, alkalinity: 20.0, magnesium: 2500.0 }

pub data Tank {
  // The net volume of water, without rock and sand.
  liters: F64,
  // The latest test results.
  tested: Levels,
  target: Levels,
  // How far each level falls in a day with no dose.
  consumption: Levels,
  // How far 1 mL of each ion's additive raises that ion in 1 liter of water.
  strength: Levels,
}

// An amount of each ion's additive.
pub data Milliliters { calcium: F64, alkalinity: F64, magnesium: F64 }

pub fn Milliliters.get(self, ion: Ion) -> F64 {
  match ion {
    :calcium => @calcium
    :alkalinity => @alkalinity
    :magnesium => @magnesium
  }
}

// Returns how much of each additive raises this tank's levels by the given amounts.
internal fn Tank.milliliters_for(self, rise: Levels) -> Milliliters fails Problem {
  proved require @is_valid() and every ion: Ion { is_up_to_unlimited(rise.get(ion)) }

  claim if succeeds {
    every ion: Ion { result.get(ion) >= 0.0 }
  }

  claim if succeeds {
    every ion: Ion {
      result.get(ion) == rise.get(ion) * (@liters / @strength.get(ion))
    }
  }

  claim if succeeds { @gets_from(result, rise) }
  claim if fails problem { problem is :dose_overflows(ion) and @is_too_weak(ion) }

  proof pouring_gives_the_rise(rise.calcium, @liters, @strength.calcium)
  proof pouring_gives_the_rise(rise.alkalinity, @liters, @strength.alkalinity)
  proof pouring_gives_the_rise(rise.magnesium, @liters, @strength.magnesium)

  // Dividing first keeps a huge or tiny volume from overflowing, or rounding the dose away.
  milliliters = Milliliters {
    calcium: rise.calcium * (@liters / @strength.calcium),
    alkalinity: rise.alkalinity * (@liters / @strength.alkalinity),
    magnesium: rise.magnesium * (@liters / @strength.magnesium),
  }

  for ion in Ion.all {
    if not milliliters.get(ion).is_finite() { fail :dose_overflows(ion) }
  }

  milliliters
}

pub fn Tank.check(self) fails Problem {
  claim succeeds == @is_valid()
  claim if fails problem { @has_mistake(problem) }

  if not is_positive(@liters) { fail :bad_volume }
  for ion in Ion.all {
    if not is_level(@tested.get(ion)) { fail :bad_test_result(ion) }
    if not 0.0 <= @target.get(ion) <= max_target.get(ion) { fail :bad_target(ion) }
    if not is_level(@consumption.get(ion)) { fail :bad_consumption(ion) }
    if not is_positive(@strength.get(ion)) { fail :bad_strength(ion) }
  }
}

internal fn Tank.check_ceiling(self, ceiling: Levels) fails Problem {
  proved require @is_valid()

  claim succeeds == every ion: Ion { @allows_ceiling(ceiling, ion) }
  claim if fails problem {
    problem is :bad_ceiling(ion) and not @allows_ceiling(ceiling, ion)
  }

  for ion in Ion.all {
    if not @target.get(ion) <= ceiling.get(ion) <= max_target.get(ion) { fail :bad_ceiling(ion) }
  }
}

// Both of these are false for NaN.
pub fn is_level(number: F64) -> Bool { 0.0 <= number <= max_level }
pub fn is_positive(number: F64) -> Bool { number > 0.0 and number.is_finite() }

pub spec fn are_levels(levels: Levels) -> Bool {
  every ion: Ion { 0.0 <= levels.get(ion) <= 1e6 }
}

// The numbers are written out, so that a slip in max_target can't change the claims too.
pub spec fn is_livable(target: Levels, ion: Ion) -> Bool {
  match ion {
    :calcium => 0.0 <= target.calcium <= 800.0
    :alkalinity => 0.0 <= target.alkalinity <= 20.0
    :magnesium => 0.0 <= target.magnesium <= 2500.0
  }
}

pub spec fn Tank.is_valid(self) -> Bool {
  0.0 < @liters <= F64.max_value()
    and are_levels(@tested)
    and (every ion: Ion { is_livable(@target, ion) })
    and are_levels(@consumption)
    and every ion: Ion { 0.0 < @strength.get(ion) <= F64.max_value() }
}

pub spec fn Tank.allows_ceiling(self, ceiling: Levels, ion: Ion) -> Bool {
  ceiling.get(ion) >= @target.get(ion) and is_livable(ceiling, ion)
}

// The number that this problem names is really out of range.
pub spec fn Tank.has_mistake(self, problem: Problem) -> Bool {
  match problem {
    :bad_volume => not 0.0 < @liters <= F64.max_value()
    :bad_test_result(ion) => not 0.0 <= @tested.get(ion) <= 1e6
    :bad_target(ion) => not is_livable(@target, ion)
    :bad_consumption(ion) => not 0.0 <= @consumption.get(ion) <= 1e6
    :bad_strength(ion) => not 0.0 < @strength.get(ion) <= F64.max_value()
    else => false
  }
}

// Raising this ion by 1 ppm or 1 dKH would take more milliliters than any ocean holds.
pub spec fn Tank.is_too_weak(self, ion: Ion) -> Bool { @liters / @strength.get(ion) > 1e50 }

pub spec fn Tank.is_realistic(self, ion: Ion) -> Bool {
  is_realistic_size(@liters) and is_realistic_size(@strength.get(ion))
}

// Pouring these amounts in raises each level by this much, to within a millionth.
pub spec fn Tank.gets_from(self, poured: Milliliters, rise: Levels) -> Bool {
  every ion: Ion {
    poured.get(ion).is_finite()
      and if @is_realistic(ion) {
        (poured.get(ion) * @strength.get(ion) / @liters - rise.get(ion)).abs() <= 1e-6
      }
  }
}

proof fn pouring_gives_the_rise(rise: F64, liters: F64, strength: F64) {
  require is_up_to_unlimited(rise),
    0.0 < liters <= F64.max_value(),
    0.0 < strength <= F64.max_value()

  spec poured = rise * (liters / strength)
  claim if poured.is_finite() { poured >= 0.0 } else { liters / strength > 1e50 }
  claim if is_realistic_size(liters) and is_realistic_size(strength) {
    liters / strength <= 1e50 and (poured * strength / liters - rise).abs() <= 1e-6
  }
}

pub proof fn get_picks_its_additive(poured: Milliliters) {
  claim identical(poured.get(:calcium), poured.calcium)
  claim identical(poured.get(:alkalinity), poured.alkalinity)
  claim identical(poured.get(:magnesium), poured.magnesium)
}
