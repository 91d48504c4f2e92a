// Turns the small numbers that tests generate into requests.

import reef { Levels, Limits, Offer, Request, Tank, WaterChange }

// Floats can't hold hundredths exactly, so these bring rounding with them.
pub type Percent = Int where 0 <= it <= 100
pub type Liters = Int where 1 <= it <= 2000
pub type Gap = Int where 1 <= it <= 9

pub data Mix { calcium: Percent, alkalinity: Percent, magnesium: Percent }
pub data Change { days_later: Gap, share: Percent, salt_mix: Mix }
pub data Sample { liters: Liters, tested: Mix, target: Mix, consumption: Mix, strength: Mix }

pub fn Mix.between(self, low: Levels, high: Levels) -> Levels {
  span = (high - low) / 100
  low + Levels {
    calcium: span.calcium * F64(@calcium),
    alkalinity: span.alkalinity * F64(@alkalinity),
    magnesium: span.magnesium * F64(@magnesium),
  }
}

pub const poor = Levels { calcium: 300.0, alkalinity: 4.0, magnesium: 1000.0 }
const rich = Levels { calcium: 550.0, alkalinity: 13.0, magnesium: 1600.0 }
pub const caps = Levels { calcium: 20.0, alkalinity: 1.0, magnesium: 50.0 }

// Returns a request with listed changes of any size, and no ceilings, offer or limits.
pub fn plain_request(sample: Sample, changes: [Change]) -> Request {
  tank = Tank {
    liters: F64(sample.liters),
    tested: sample.tested.between(poor, rich),
    target: sample.target.between(poor, rich),
    consumption: sample.consumption.between(caps * 0, caps * 2),
    strength: sample.strength.between(caps / 10, caps * 10),
  }

  var water_changes = List<WaterChange>(), day = 0
  for change in changes {
    day += change.days_later
    water_changes.push(WaterChange {
      day,
      liters: tank.liters * F64(change.share) / 100.0,
      salt_mix: change.salt_mix.between(poor, rich),
    })
  }

  Request { tank, water_changes: water_changes.reversed(), max_days: day + 40 }
}

pub data Offered {
  ceiling: Mix?,
  salt_mix: Mix,
  least: Percent,
  extra: Percent,
  interval: Gap,
  first_day: Gap?,
  is_slow: Bool,
  min_days: Percent,
}

// The salt mix is near the targets, and consumption may be slow, so that water is often added.
pub fn request_with_offer(sample: Sample, changes: [Change], offered: Offered) -> Request {
  var request = plain_request(sample, changes.first_items(2))
  for edit change in request.water_changes { change.liters /= 26.0 }
  if offered.is_slow { request.tank.consumption = request.tank.consumption / 20 }

  (target, liters) = (request.tank.target, request.tank.liters)
  request.min_days = offered.min_days / 4
  request.ceiling = offered.ceiling.map(mix => mix.between(target, target + caps * 2))
  request.offer = Offer {
    salt_mix: offered.salt_mix.between(target - caps * 3, target + caps),
    least_liters: liters * F64(offered.least + 1) / 404.0,
    most_liters: liters * F64(offered.least + 1 + 3 * offered.extra) / 404.0,
    interval_days: offered.interval,
    first_day: offered.first_day else 1,
  }

  request
}

pub data Pumps { calcium: Percent?, alkalinity: Percent?, magnesium: Percent? }

// Each limit is from the milliliters that give the `low` dose to those that give the `high` one.
fn Pumps.between(self, low: Levels, high: Levels, tank: Tank) -> Limits {
  mix = Mix {
    calcium: @calcium else 0,
    alkalinity: @alkalinity else 0,
    magnesium: @magnesium else 0,
  }

  dose = mix.between(low, high)
  Limits {
    calcium: @calcium.map(_ => dose.calcium * tank.liters / tank.strength.calcium),
    alkalinity: @alkalinity.map(_ => dose.alkalinity * tank.liters / tank.strength.alkalinity),
    magnesium: @magnesium.map(_ => dose.magnesium * tank.liters / tank.strength.magnesium),
  }
}

// These limits replace what's consumed, and most leave less than a cap on top of that.
pub fn Pumps.keeping_up(self, tank: Tank) -> Limits {
  @between(tank.consumption + caps / 1000, tank.consumption + caps * 1.2, tank)
}

// These leave so little on top of consumption that dosing back takes days, or never ends.
pub fn Pumps.barely_keeping_up(self, tank: Tank) -> Limits {
  @between(tank.consumption, tank.consumption + caps / 10, tank)
}

// Most of these are less than what's consumed.
pub fn Pumps.falling_short(self, tank: Tank) -> Limits {
  @between(caps / 1000, tank.consumption * 1.2 + caps / 1000, tank)
}

// The tank's levels are from a cap below their targets to five above, so most have one that's
// stuck.
pub fn request_with_slow_pumps(sample: Sample, offered: Offered, pumps: Pumps) -> Request {
  var request = request_with_offer(sample, [], offered)
  target = request.tank.target
  request.tank.tested = sample.tested.between(target - caps, target + caps * 5)
  request.tank.consumption = request.tank.consumption + caps / 1000
  request.limits = pumps.barely_keeping_up(request.tank)
  request
}
