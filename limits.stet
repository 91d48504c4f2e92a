// The most of each additive that may be dosed in a day.

import ./levels { Ion }
import ./problem { Problem }
import ./tank { is_positive }

// Each is in milliliters, and covers the day's whole dose. An additive with none has no limit.
pub data Limits { calcium: F64? = none, alkalinity: F64? = none, magnesium: F64? = none }

pub fn Limits.get(self, ion: Ion) -> F64? {
  match ion {
    :calcium => @calcium
    :alkalinity => @alkalinity
    :magnesium => @magnesium
  }
}

internal fn Limits.check(self) fails Problem {
  claim succeeds == @are_valid()
  claim if fails problem { problem is :bad_limit(ion) and not @is_valid(ion) }

  for ion in Ion.all {
    if @get(ion) is some(limit) and not is_positive(limit) { fail :bad_limit(ion) }
  }
}

pub spec fn Limits.are_valid(self) -> Bool {
  every ion: Ion { @is_valid(ion) }
}

pub spec fn Limits.is_valid(self, ion: Ion) -> Bool {
  if @get(ion) is some(limit) { 0.0 < limit <= F64.max_value() }
}

pub proof fn get_picks_its_limit(limits: Limits) {
  claim identical(limits.get(:calcium), limits.calcium)
  claim identical(limits.get(:alkalinity), limits.alkalinity)
  claim identical(limits.get(:magnesium), limits.magnesium)
}
