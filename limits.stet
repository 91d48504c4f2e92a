// The most of each additive that may be dosed in a day.

import ./levels { Ion, Levels }
import ./problem { Problem }
import ./tank { Tank, is_positive }

// No day needs a dose this large, so it stands for no limit.
pub const unlimited = 3e6
pub const no_limits = Levels { calcium: unlimited, alkalinity: unlimited, magnesium: unlimited }

// Each is in milliliters, and covers the day's whole dose. An additive with none has no limit.
pub data Limits { calcium: F64? = none, alkalinity: F64? = none, magnesium: F64? = none }

pub fn Limits.get(self, ion: Ion) -> F64? {
  match ion {
    :calcium => @calcium
    :alkalinity => @alkalinity
    :magnesium => @magnesium
  }
}

internal fn Limits.check(self) fails Problem {
  claim succeeds == @are_valid()
  claim if fails problem { problem is :bad_limit(ion) and not @is_valid(ion) }

  for ion in Ion.all {
    if @get(ion) is some(limit) and not is_positive(limit) { fail :bad_limit(ion) }
  }
}

// Returns how far each additive's limit would raise this tank's level, if nothing were consumed.
internal fn Limits.max_dose(self, tank: Tank) -> Levels {
  proved require @are_valid(), tank.is_valid()

  claim identical(result, @as_doses(tank)) and are_doses(result)

  Levels {
    calcium: dose_from(@calcium, tank.liters, tank.strength.calcium),
    alkalinity: dose_from(@alkalinity, tank.liters, tank.strength.alkalinity),
    magnesium: dose_from(@magnesium, tank.liters, tank.strength.magnesium),
  }
}

fn dose_from(limit: F64?, liters: F64, strength: F64) -> F64 {
  milliliters = limit else return unlimited
  min(milliliters / (liters / strength), unlimited)
}

// Each limit in ppm or dKH. A day's milliliters are its dose times the volume over the strength.
pub spec fn Limits.as_doses(self, tank: Tank) -> Levels {
  opaque

  Levels {
    calcium: @as_dose(tank, :calcium),
    alkalinity: @as_dose(tank, :alkalinity),
    magnesium: @as_dose(tank, :magnesium),
  }
}

spec fn Limits.as_dose(self, tank: Tank, ion: Ion) -> F64 {
  match @get(ion) {
    some(limit) => min(limit / (tank.liters / tank.strength.get(ion)), 3e6)
    none => 3e6
  }
}

// The most that may be dosed is less than what's consumed, by more than rounding.
pub spec fn falls_short(max_dose: Levels, tank: Tank, ion: Ion) -> Bool {
  tank.consumption.get(ion) - max_dose.get(ion) > 9e-8
}

pub spec fn are_doses(doses: Levels) -> Bool {
  every ion: Ion { 0.0 <= doses.get(ion) <= 3e6 }
}

pub spec fn Limits.are_valid(self) -> Bool {
  every ion: Ion { @is_valid(ion) }
}

pub spec fn Limits.is_valid(self, ion: Ion) -> Bool {
  if @get(ion) is some(limit) { 0.0 < limit <= F64.max_value() }
}

pub proof fn get_picks_its_limit(limits: Limits) {
  claim identical(limits.get(:calcium), limits.calcium)
  claim identical(limits.get(:alkalinity), limits.alkalinity)
  claim identical(limits.get(:magnesium), limits.magnesium)
}
