// The most of each additive that may be dosed in a day.

import ./levels { Ion, Levels }
import ./problem { Problem }
import ./rounding { is_about_at_most, rounding }
import ./tank { Tank, is_positive }
import ./terms/margin
import ./terms/ranges { is_dose, is_up_to_unlimited, unlimited_dose }

// No day needs a dose this large, so it stands for no limit.
pub const unlimited = 3e6
pub const no_limits = Levels { calcium: unlimited, alkalinity: unlimited, magnesium: unlimited }

// Each is in milliliters, and covers the day's whole dose. An additive with none has no limit.
pub data Limits { calcium: F64? = none, alkalinity: F64? = none, magnesium: F64? = none }

pub fn Limits.get(self, ion: Ion) -> F64? {
  match ion {
    :calcium => @calcium
    :alkalinity => @alkalinity
    :magnesium => @magnesium
  }
}

internal fn Limits.check(self) fails Problem {
  claim succeeds == @are_valid()
  claim if fails problem { problem is :bad_limit(ion) and not @is_valid(ion) }

  for ion in Ion.all {
    if @get(ion) is some(limit) and not is_positive(limit) { fail :bad_limit(ion) }
  }
}

// Returns how far each additive's limit would raise this tank's level, if nothing were consumed.
internal fn Limits.max_dose(self, tank: Tank) -> Levels {
  proved require @are_valid(), tank.is_valid()

  claim identical(result, @as_doses(tank)) and are_max_doses(result)

  Levels {
    calcium: dose_from(@calcium, tank.liters, tank.strength.calcium),
    alkalinity: dose_from(@alkalinity, tank.liters, tank.strength.alkalinity),
    magnesium: dose_from(@magnesium, tank.liters, tank.strength.magnesium),
  }
}

fn dose_from(limit: F64?, liters: F64, strength: F64) -> F64 {
  milliliters = limit else return unlimited
  min(milliliters / (liters / strength), unlimited)
}

// Refuses a limit that can't hold its level still, even if the plan would end before that showed.
internal fn check_covers_consumption(max_dose: Levels, tank: Tank) fails Problem {
  proved require are_max_doses(max_dose), tank.is_valid()

  claim succeeds == every ion: Ion { limit_covers(max_dose.get(ion), tank.consumption.get(ion)) }
  claim if fails problem {
    problem is :limit_too_low(ion)
      and not limit_covers(max_dose.get(ion), tank.consumption.get(ion))
  }

  for ion in Ion.all {
    if tank.consumption.get(ion) - max_dose.get(ion) > rounding { fail :limit_too_low(ion) }
  }
}

// Each limit in ppm or dKH. A day's milliliters are its dose times the volume over the strength.
pub spec fn Limits.as_doses(self, tank: Tank) -> Levels {
  opaque

  Levels {
    calcium: @as_dose(tank, :calcium),
    alkalinity: @as_dose(tank, :alkalinity),
    magnesium: @as_dose(tank, :magnesium),
  }
}

spec fn Limits.as_dose(self, tank: Tank, ion: Ion) -> F64 {
  match @get(ion) {
    some(limit) => min(limit / (tank.liters / tank.strength.get(ion)), unlimited_dose)
    none => unlimited_dose
  }
}

// The limit is enough for this dose, or is short of it only by rounding.
pub spec fn limit_covers(max_dose: F64, dose: F64) -> Bool { dose - max_dose <= margin.ignored }

internal spec fn Limits.cover_consumption(self, tank: Tank) -> Bool {
  every ion: Ion {
    limit_covers(@as_doses(tank).get(ion), tank.consumption.get(ion))
  }
}

pub spec fn are_max_doses(doses: Levels) -> Bool {
  every ion: Ion { is_up_to_unlimited(doses.get(ion)) }
}

pub spec fn Limits.are_valid(self) -> Bool {
  every ion: Ion { @is_valid(ion) }
}

pub spec fn Limits.is_valid(self, ion: Ion) -> Bool {
  if @get(ion) is some(limit) { 0.0 < limit <= F64.max_value() }
}

pub proof fn limits_give_max_doses(limits: Limits, tank: Tank) {
  require limits.are_valid(), tank.is_valid()

  claim are_max_doses(limits.as_doses(tank))

  prove identical(limits.max_dose(tank), limits.as_doses(tank))
}

// Comparing a dose with as_doses is the same as comparing its milliliters with the limit.
pub proof fn doses_match_milliliters(limits: Limits, tank: Tank, ion: Ion, dose: F64) {
  require limits.are_valid(), tank.is_realistic(ion), is_dose(dose)

  spec per_unit = tank.liters / tank.strength.get(ion)
  spec most = limits.as_doses(tank).get(ion)
  claim match limits.get(ion) {
    some(limit) => is_same_limit(dose, most, dose * per_unit, limit, per_unit)
    none => most == unlimited_dose
  }

  prove identical(most, limits.as_dose(tank, ion))
  if limits.get(ion) is some(limit) { dividing_keeps_order(dose, limit, per_unit) }
}

// A limit of at least the milliliters that the tank uses always covers consumption, and one that
// misses them by more than would raise the level a millionth never does.
pub proof fn covering_consumption_in_milliliters(limits: Limits, tank: Tank, ion: Ion) {
  require limits.are_valid(), tank.is_valid(), tank.is_realistic(ion)

  spec per_unit = tank.liters / tank.strength.get(ion)
  spec used = tank.consumption.get(ion) * per_unit
  claim if limit_covers(limits.as_doses(tank).get(ion), tank.consumption.get(ion)) {
    if limits.get(ion) is some(limit) { used <= limit + 1e-6 * per_unit }
  } else {
    limits.get(ion) is some(limit) and limit < used
  }

  doses_match_milliliters(limits, tank, ion, tank.consumption.get(ion))
}

pub spec fn is_same_limit(dose: F64, most: F64, poured: F64, limit: F64, per_unit: F64) -> Bool {
  (if limit_covers(most, dose) { poured <= limit + 1e-6 * per_unit })
    and (if dose >= most - margin.float_error { poured >= limit - 1e-6 * per_unit })
    and (if poured <= limit { is_about_at_most(dose, most) })
}

// per_unit is one realistic size over another. A limit above 1e33 is beyond any dose in such a
// tank.
proof fn dividing_keeps_order(dose: F64, limit: F64, per_unit: F64) {
  require is_dose(dose), 0.0 < limit <= F64.max_value(), 1e-25 <= per_unit <= 1e25

  claim is_same_limit(
    dose,
    min(limit / per_unit, unlimited_dose),
    dose * per_unit,
    limit,
    per_unit,
  ) by {
    cases limit <= 1e33
  }
}

pub proof fn get_picks_its_limit(limits: Limits) {
  claim identical(limits.get(:calcium), limits.calcium)
  claim identical(limits.get(:alkalinity), limits.alkalinity)
  claim identical(limits.get(:magnesium), limits.magnesium)
}
