// A slow model of the planner's rules. It follows a tank by the mass of each ion, and searches for
// the answers that the planner solves for. It calls nothing of the planner's, and has to stay so.

import reef { Day, Ion, Levels, Limits, Plan, Request, Tank, WaterChange }

// Returns the widest that this ion swings in any 24 hours, with each dose spread over its day.
pub fn follow(plan: Plan, request: Request, ion: Ion) -> F64 {
  tank = request.tank
  var mass = tank.tested.get(ion) * tank.liters, widest = 0.0
  var yesterday = List<F64>()
  for at, day in plan.days {
    morning = mass / tank.liters
    for change in request.water_changes.filter(each_change => each_change.day == at + 1) {
      mass += change.liters * (change.salt_mix.get(ion) - morning)
    }

    noon = mass / tank.liters
    expect day.milliliters.get(ion) >= 0.0
    expect not goes_over(day, request.limits, ion)
    mass += day.milliliters.get(ion) * tank.strength.get(ion)
    mass -= tank.consumption.get(ion) * tank.liters
    night = mass / tank.liters

    expect (day.before_dosing.get(ion) - noon).abs() <= 1e-6
    expect (day.end.get(ion) - night).abs() <= 1e-6
    expect (night - tank.target.get(ion)).abs() <= (noon - tank.target.get(ion)).abs() + 1e-6
    widest = max(widest, max(morning, max(noon, night)) - min(morning, min(noon, night)))

    // Each of today's hours is compared with the same hour yesterday, and with all those since.
    today = List.filled_by(25, hour => noon + (night - noon) * F64(hour) / 24.0)
    for hour, level in today {
      for earlier in yesterday.last_items(25 - hour) {
        widest = max(widest, (level - earlier).abs())
      }
    }

    yesterday = today
  }

  widest
}

fn goes_over(day: Day, limits: Limits, ion: Ion) -> Bool {
  limits.get(ion) is some(limit) and day.milliliters.get(ion) > limit * (1.0 + 1e-9)
}

// Returns where a day should end: as near its target as the cap, the limit and the next morning's
// listed change allow.
pub fn best_end(request: Request, day: Day, ion: Ion, cap: F64) -> F64 {
  tank = request.tank
  (start, level) = (day.start.get(ion), day.before_dosing.get(ion))
  lowest = max(max(start, level) - cap, level - tank.consumption.get(ion))
  highest = min(min(start, level) + cap, level + best_rise(request, ion))
  full = max(lowest, min(tank.target.get(ion), highest))

  change =
    request.water_changes.first_where(listed => listed.day == day.number + 1) else return full
  is_same_way = (change.salt_mix.get(ion) - full) * (full - level) > 0.0
  if not is_same_way { return full }

  search(level, full, end => (after(change, tank, ion, end) - level).abs() <= cap + 1e-9)
}

// Returns the liters to add on the morning after these days: the fewest that bring every stuck
// level to its ceiling, cut to what was offered and to what the cap, the ceilings and the limits
// allow.
pub fn best_liters(request: Request, cap: Levels?, earlier: [Day]) -> F64? {
  (tank, offer, today) = (request.tank, try request.offer, earlier.size + 1)
  if today < offer.first_day { return none }
  if request.water_changes.any(change => change.day >= today) { return none }
  if earlier.any(day => day.water_change is not none and today - day.number < offer.interval_days) {
    return none
  }

  ceiling = request.ceiling else tank.target
  now = earlier.last()?.end else tank.tested
  stuck = Ion.all.filter(ion => {
    now.get(ion) - F64(offer.interval_days) * tank.consumption.get(ion) > ceiling.get(ion) + 1e-7
      and offer.salt_mix.get(ion) < ceiling.get(ion)
      and if cap is some(most) { tank.consumption.get(ion) < most.get(ion) } else { true }
  })

  if stuck.is_empty() { return none }

  needed = search(tank.liters, 0.0, liters => {
    change = WaterChange { day: today, liters, salt_mix: offer.salt_mix }
    stuck.all(ion => after(change, tank, ion, now.get(ion)) <= ceiling.get(ion))
  })

  wanted = min(max(needed, offer.least_liters), offer.most_liters)
  cut = search(0.0, wanted, liters => Ion.all.all(ion => {
    change = WaterChange { day: today, liters, salt_mix: offer.salt_mix }
    level = after(change, tank, ion, now.get(ion))
    yesterday = earlier.last()?.before_dosing else now
    swing = max((level - now.get(ion)).abs(), (level - yesterday.get(ion)).abs())
    dosed_back = level + F64(offer.interval_days) * best_rise(request, ion)
    level <= max(now.get(ion), ceiling.get(ion)) + 1e-10
      and dosed_back >= min(now.get(ion), tank.target.get(ion)) - 1e-10
      and if cap is some(most) { swing <= most.get(ion) + 1e-10 } else { true }
  }))

  if cut >= offer.least_liters { cut } else { none }
}

// Returns how far this ion would rise in a day on its whole limit, which is negative for a fall.
pub fn best_rise(request: Request, ion: Ion) -> F64 {
  limit = request.limits.get(ion) else return F64.infinity()
  limit * request.tank.strength.get(ion) / request.tank.liters - request.tank.consumption.get(ion)
}

// Returns where this change takes an ion from this level.
pub fn after(change: WaterChange, tank: Tank, ion: Ion, level: F64) -> F64 {
  (level * (tank.liters - change.liters) + change.salt_mix.get(ion) * change.liters) / tank.liters
}

// Returns where `holds` stops being true, on the way from `from` to `to`.
fn search(from: F64, to: F64, holds: fn(F64) -> Bool) -> F64 {
  if holds(to) { return to }
  var near = from, far = to
  for _ in 0..60 {
    middle = (near + far) / 2.0
    if holds(middle) { near = middle } else { far = middle }
  }

  near
}
