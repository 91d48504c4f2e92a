// The three things that a keeper tests and doses, as one quantity.

pub type Ion = calcium | alkalinity | magnesium

// Calcium and magnesium are in ppm, and alkalinity is in dKH. A difference between two levels, such
// as a day's consumption, is a Levels too.
pub data Levels { calcium: F64, alkalinity: F64, magnesium: F64 }
pub Levels is vector

pub fn Levels.get(self, ion: Ion) -> F64 {
  match ion {
    :calcium => @calcium
    :alkalinity => @alkalinity
    :magnesium => @magnesium
  }
}

// Lowers each ion that's above its level in `limit` to that level.
pub fn Levels.at_most(self, limit: Levels) -> Levels {
  Levels {
    calcium: min(@calcium, limit.calcium),
    alkalinity: min(@alkalinity, limit.alkalinity),
    magnesium: min(@magnesium, limit.magnesium),
  }
}

// Raises each ion that's below its level in `limit` to that level.
pub fn Levels.at_least(self, limit: Levels) -> Levels {
  Levels {
    calcium: max(@calcium, limit.calcium),
    alkalinity: max(@alkalinity, limit.alkalinity),
    magnesium: max(@magnesium, limit.magnesium),
  }
}

// Returns whether this ion is from its level in `low` up to its level in `high`, inclusive.
internal fn Levels.has_in_range(self, ion: Ion, low: Levels, high: Levels) -> Bool {
  low.get(ion) <= @get(ion) <= high.get(ion)
}

// Returns whether all three are.
internal fn Levels.is_in_range(self, low: Levels, high: Levels) -> Bool {
  @has_in_range(:calcium, low, high)
    and @has_in_range(:alkalinity, low, high)
    and @has_in_range(:magnesium, low, high)
}

pub spec fn is_between(level: F64, a: F64, b: F64) -> Bool { a <= level <= b or b <= level <= a }

// The other claims read each ion through get, so they'd miss a field that it mixed up.
pub proof fn get_picks_its_field(levels: Levels) {
  claim identical(levels.get(:calcium), levels.calcium)
  claim identical(levels.get(:alkalinity), levels.alkalinity)
  claim identical(levels.get(:magnesium), levels.magnesium)
}
