// Checks whole plans against a tank that's simulated from the spec's words. The simulation tracks
// the mass of each ion and pours in the planned milliliters, and calls nothing of the planner's.

import reef { Day, Ion, Levels, Limits, Offer, Plan, Request, Tank, WaterChange }

// Floats can't hold hundredths exactly, so these bring rounding with them.
type Percent = Int where 0 <= it <= 100
type Liters = Int where 1 <= it <= 2000
type Gap = Int where 1 <= it <= 9

data Mix { calcium: Percent, alkalinity: Percent, magnesium: Percent }
data Change { days_later: Gap, share: Percent, salt_mix: Mix }
data Sample { liters: Liters, tested: Mix, target: Mix, consumption: Mix, strength: Mix }

fn Mix.between(self, low: Levels, high: Levels) -> Levels {
  span = (high - low) / 100
  low + Levels {
    calcium: span.calcium * F64(@calcium),
    alkalinity: span.alkalinity * F64(@alkalinity),
    magnesium: span.magnesium * F64(@magnesium),
  }
}

const poor = Levels { calcium: 300.0, alkalinity: 4.0, magnesium: 1000.0 }
const rich = Levels { calcium: 550.0, alkalinity: 13.0, magnesium: 1600.0 }
const caps = Levels { calcium: 20.0, alkalinity: 1.0, magnesium: 50.0 }

fn request_for(sample: Sample, changes: [Change]) -> Request {
  tank = Tank {
    liters: F64(sample.liters),
    tested: sample.tested.between(poor, rich),
    target: sample.target.between(poor, rich),
    consumption: sample.consumption.between(caps * 0, caps * 2),
    strength: sample.strength.between(caps / 10, caps * 10),
  }

  var water_changes = List<WaterChange>(), day = 0
  for change in changes {
    day += change.days_later
    water_changes.push(WaterChange {
      day,
      liters: tank.liters * F64(change.share) / 100.0,
      salt_mix: change.salt_mix.between(poor, rich),
    })
  }

  Request { tank, water_changes: water_changes.reversed(), max_days: day + 40 }
}

fn goes_over(day: Day, limits: Limits, ion: Ion) -> Bool {
  limits.get(ion) is some(limit) and day.milliliters.get(ion) > limit * (1.0 + 1e-9)
}

// Returns how far this ion would rise in a day on its whole limit, which is negative for a fall.
fn best_rise(request: Request, ion: Ion) -> F64 {
  limit = request.limits.get(ion) else return F64.infinity()
  limit * request.tank.strength.get(ion) / request.tank.liters - request.tank.consumption.get(ion)
}

// Returns the widest that this ion swings in any 24 hours, with each dose spread over its day.
fn follow(plan: Plan, request: Request, ion: Ion) -> F64 {
  tank = request.tank
  var mass = tank.tested.get(ion) * tank.liters, widest = 0.0
  var yesterday = List<F64>()
  for at, day in plan.days {
    morning = mass / tank.liters
    for change in request.water_changes.filter(each_change => each_change.day == at + 1) {
      mass += change.liters * (change.salt_mix.get(ion) - morning)
    }

    noon = mass / tank.liters
    expect day.milliliters.get(ion) >= 0.0
    expect not goes_over(day, request.limits, ion)
    mass += day.milliliters.get(ion) * tank.strength.get(ion)
    mass -= tank.consumption.get(ion) * tank.liters
    night = mass / tank.liters

    expect (day.before_dosing.get(ion) - noon).abs() <= 1e-6
    expect (day.end.get(ion) - night).abs() <= 1e-6
    expect (night - tank.target.get(ion)).abs() <= (noon - tank.target.get(ion)).abs() + 1e-6
    widest = max(widest, max(morning, max(noon, night)) - min(morning, min(noon, night)))

    // Each of today's hours is compared with the same hour yesterday, and with all those since.
    today = List.filled_by(25, hour => noon + (night - noon) * F64(hour) / 24.0)
    for hour, level in today {
      for earlier in yesterday.last_items(25 - hour) {
        widest = max(widest, (level - earlier).abs())
      }
    }

    yesterday = today
  }

  widest
}

test "a keeper who follows a capped plan gets its levels, and no swing" (
  sample: Sample,
  changes: List<Change>,
) {
  request = request_for(sample, changes)

  // A change that's refused is halved until it fits, as a keeper would.
  var gentler = copy request
  loop {
    plan = reef.plan(gentler) catch :change_exceeds_cap(day, _) {
      edit change = gentler.water_changes.first_where(listed => listed.day == day)
        else panic("it names a change")

      // These waters are never 13 caps apart, so a thirteenth of the tank always fits.
      expect change.liters > request.tank.liters / 13.0
      change.liters /= 2.0
      continue
    }

    for ion in Ion.all { expect follow(plan, gentler, ion) <= caps.get(ion) + 1e-6 }
    return
  }
}

test "an uncapped plan is never refused, and leaves no level low" (
  sample: Sample,
  changes: List<Change>,
) {
  request = request_for(sample, changes)
  plan = reef.plan_uncapped(request)
  for ion in Ion.all {
    _ = follow(plan, request, ion)
    expect plan.days.all(day => day.end.get(ion) >= request.tank.target.get(ion))
  }
}

test "the number of days is the distance over the daily rate, rounded up" (
  tested: Percent,
  target: Percent,
  used: Percent,
  cap: Percent,
) {
  // This is all in whole hundredths of a dKH, so the expected count is exact.
  (start, goal, rise) = (400 + 9 * tested, 400 + 9 * target, max(cap, 1))
  rate = if start <= goal { rise } else { min(rise, 2 * used) }
  expected: Int? = if rate == 0 { none } else { (goal - start).abs().ceil_div(rate) }

  tank = Tank {
    liters: 100.0,
    tested: Levels { ..poor, alkalinity: F64(start) / 100.0 },
    target: Levels { ..poor, alkalinity: F64(goal) / 100.0 },
    consumption: Levels { ..caps, alkalinity: F64(2 * used) / 100.0 },
    strength: caps,
  }

  limit = Levels { ..caps, alkalinity: F64(rise) / 100.0 }
  expect reef.plan(Request { tank, max_days: 900 }, limit).days_to_target() == expected
}

test "a tank at its targets gets exactly its consumption, through changes of matching water" (
  sample: Sample,
  changes: List<Change>,
) {
  settled = Sample { ..sample, tested: sample.target }
  matching = changes.map(change => Change { ..change, salt_mix: sample.target })
  request = Request { ..request_for(settled, matching), min_days: 10 }

  for plan in [reef.plan(request), reef.plan_uncapped(request)] {
    expect plan.days.size >= 10
    expect plan.days.all(day => day.dose == request.tank.consumption)
  }
}

test "small water changes are accepted under a lower cap, and the tank keeps to that cap" (
  sample: Sample,
  changes: List<Change>,
  lower: Mix,
) {
  cap = lower.between(caps / 10, caps * 0.9)
  var request = request_for(sample, changes)

  // These waters are never 13 usual caps apart, so they're never 130 of the lowest.
  for edit change in request.water_changes { change.liters /= 130.0 }

  plan = reef.plan(request, cap)
  for ion in Ion.all { expect follow(plan, request, ion) <= cap.get(ion) + 1e-6 }
}

// Returns where a day should end, from the ticket's words. It searches, and solves for nothing.
fn best_end(request: Request, day: Day, ion: Ion, cap: F64) -> F64 {
  tank = request.tank
  (start, level) = (day.start.get(ion), day.before_dosing.get(ion))
  lowest = max(max(start, level) - cap, level - tank.consumption.get(ion))
  highest = min(min(start, level) + cap, level + best_rise(request, ion))
  full = max(lowest, min(tank.target.get(ion), highest))

  change =
    request.water_changes.first_where(listed => listed.day == day.number + 1) else return full
  is_same_way = (change.salt_mix.get(ion) - full) * (full - level) > 0.0
  if not is_same_way { return full }

  var near = level, far = full
  for _ in 0..60 {
    middle = (near + far) / 2.0
    if (after(change, tank, ion, middle) - level).abs() <= cap + 1e-9 {
      near = middle
    } else {
      far = middle
    }
  }

  near
}

fn after(change: WaterChange, tank: Tank, ion: Ion, level: F64) -> F64 {
  (level * (tank.liters - change.liters) + change.salt_mix.get(ion) * change.liters) / tank.liters
}

test "a level is held back only as far as the cap needs, and a refused change really passes it" (
  sample: Sample,
  changes: List<Change>,
  lower: Mix,
) {
  cap = lower.between(caps / 2, caps)
  var request = request_for(sample, changes)
  loop {
    plan = reef.plan(request, cap) catch :change_exceeds_cap(day, ion) {
      // Without this change and the later ones, the plan shows how the day before would begin.
      water_changes = request.water_changes.filter(listed => listed.day < day)
      earlier = reef.plan(Request { ..request, water_changes, min_days: day }, cap)
      morning = if day == 1 {
        request.tank.tested.get(ion)
      } else {
        best_end(request, earlier.days[day - 2], ion, cap.get(ion))
      }

      edit change = request.water_changes.first_where(listed => listed.day == day)
        else panic("it names a change")
      expect (after(change, earlier.tank, ion, morning) - morning).abs() > cap.get(ion)
      change.liters /= 2.0
      continue
    }

    for ion in Ion.all {
      expect follow(plan, request, ion) <= cap.get(ion) + 1e-6
      for day in plan.days {
        expect (day.end.get(ion) - best_end(request, day, ion, cap.get(ion))).abs() <= 1e-6
      }
    }

    return
  }
}

data Offered {
  ceiling: Mix?,
  salt_mix: Mix,
  least: Percent,
  extra: Percent,
  interval: Gap,
  first_day: Gap?,
  is_slow: Bool,
  min_days: Percent,
}

// The salt mix is near the targets, and consumption may be slow, so that water is often added.
fn request_with_offer(sample: Sample, changes: [Change], offered: Offered) -> Request {
  var request = request_for(sample, changes.first_items(2))
  for edit change in request.water_changes { change.liters /= 26.0 }
  if offered.is_slow { request.tank.consumption = request.tank.consumption / 20 }

  (target, liters) = (request.tank.target, request.tank.liters)
  request.min_days = offered.min_days / 4
  request.ceiling = offered.ceiling.map(mix => mix.between(target, target + caps * 2))
  request.offer = Offer {
    salt_mix: offered.salt_mix.between(target - caps * 3, target + caps),
    least_liters: liters * F64(offered.least + 1) / 404.0,
    most_liters: liters * F64(offered.least + 1 + 3 * offered.extra) / 404.0,
    interval_days: offered.interval,
    first_day: offered.first_day else 1,
  }

  request
}

fn plan_under(request: Request, cap: Levels?) -> Plan {
  if cap is some(limit) { reef.plan(request, limit) } else { reef.plan_uncapped(request) }
}

// Returns where `holds` stops being true, going from near to far.
fn search(from: F64, to: F64, holds: fn(F64) -> Bool) -> F64 {
  if holds(to) { return to }
  var near = from, far = to
  for _ in 0..50 {
    middle = (near + far) / 2.0
    if holds(middle) { near = middle } else { far = middle }
  }

  near
}

// Returns the liters to add on the morning after these days, from the ticket's words. It searches,
// and solves for nothing.
fn best_liters(request: Request, cap: Levels?, earlier: [Day]) -> F64? {
  (tank, offer, today) = (request.tank, try request.offer, earlier.size + 1)
  if today < offer.first_day { return none }
  if request.water_changes.any(change => change.day >= today) { return none }
  if earlier.any(day => day.water_change is not none and today - day.number < offer.interval_days) {
    return none
  }

  ceiling = request.ceiling else tank.target
  now = earlier.last()?.end else tank.tested
  stuck = Ion.all.filter(ion => {
    now.get(ion) - F64(offer.interval_days) * tank.consumption.get(ion) > ceiling.get(ion) + 1e-7
      and offer.salt_mix.get(ion) < ceiling.get(ion)
      and if cap is some(limit) { tank.consumption.get(ion) < limit.get(ion) } else { true }
  })

  if stuck.is_empty() { return none }

  needed = search(tank.liters, 0.0, liters => {
    change = WaterChange { day: today, liters, salt_mix: offer.salt_mix }
    stuck.all(ion => after(change, tank, ion, now.get(ion)) <= ceiling.get(ion))
  })

  wanted = min(max(needed, offer.least_liters), offer.most_liters)
  cut = search(0.0, wanted, liters => Ion.all.all(ion => {
    change = WaterChange { day: today, liters, salt_mix: offer.salt_mix }
    level = after(change, tank, ion, now.get(ion))
    yesterday = earlier.last()?.before_dosing else now
    swing = max((level - now.get(ion)).abs(), (level - yesterday.get(ion)).abs())
    dosed_back = level + F64(offer.interval_days) * best_rise(request, ion)
    level <= max(now.get(ion), ceiling.get(ion)) + 1e-10
      and dosed_back >= min(now.get(ion), tank.target.get(ion)) - 1e-10
      and if cap is some(limit) { swing <= limit.get(ion) + 1e-10 } else { true }
  }))

  if cut >= offer.least_liters { cut } else { none }
}

test "each morning gets the change that a search finds, or none" (
  sample: Sample,
  changes: List<Change>,
  offered: Offered,
  lower: Mix?,
) {
  request = request_with_offer(sample, changes, offered)
  cap = lower.map(mix => mix.between(caps / 2, caps))
  plan = plan_under(request, cap)
  for at, day in plan.days {
    expected = best_liters(request, cap, plan.days[..at])
    expect day.is_change_added == (expected is not none)
    if expected is some(liters) {
      expect day.water_change is some(change)
        and (change.liters - liters).abs() <= 1e-6 * request.tank.liters
    }
  }
}

test "listing the added changes gives the same plan, and a keeper who follows it gets no swing" (
  sample: Sample,
  changes: List<Change>,
  offered: Offered,
  lower: Mix?,
) {
  request = request_with_offer(sample, changes, offered)
  cap = lower.map(mix => mix.between(caps / 2, caps))
  plan = plan_under(request, cap)

  water_changes = plan.days.filter_map(day => day.water_change)
  listing = Request { ..request, water_changes, offer: none }
  listed = plan_under(listing, cap)
  expect listed.days == plan.days.map(day => Day { ..day, is_change_added: false })
  expect listed.days_to_target() == plan.days_to_target()

  for ion in Ion.all {
    widest = follow(plan, listing, ion)
    if cap is some(limit) { expect widest <= limit.get(ion) + 1e-6 }
  }
}

data Pumps { calcium: Percent?, alkalinity: Percent?, magnesium: Percent? }

// Each limit is from the milliliters that give the `low` dose to those that give the `high` one.
fn Pumps.between(self, low: Levels, high: Levels, tank: Tank) -> Limits {
  mix = Mix {
    calcium: @calcium else 0,
    alkalinity: @alkalinity else 0,
    magnesium: @magnesium else 0,
  }

  dose = mix.between(low, high)
  Limits {
    calcium: @calcium.map(_ => dose.calcium * tank.liters / tank.strength.calcium),
    alkalinity: @alkalinity.map(_ => dose.alkalinity * tank.liters / tank.strength.alkalinity),
    magnesium: @magnesium.map(_ => dose.magnesium * tank.liters / tank.strength.magnesium),
  }
}

// These limits replace what's consumed, and most leave less than a cap on top of that.
fn Pumps.keeping_up(self, tank: Tank) -> Limits {
  @between(tank.consumption + caps / 1000, tank.consumption + caps * 1.2, tank)
}

// Most of these are less than what's consumed.
fn Pumps.falling_short(self, tank: Tank) -> Limits {
  @between(caps / 1000, tank.consumption * 1.2 + caps / 1000, tank)
}

test "each day under limits ends where a search finds, and a keeper who follows it gets no swing" (
  sample: Sample,
  changes: List<Change>,
  pumps: Pumps,
  is_capped: Bool,
) {
  var request = request_for(sample, changes)
  request.limits = pumps.keeping_up(request.tank)
  loop {
    plan = plan_under(
      request,
      if is_capped { caps } else { none },
    ) catch :change_exceeds_cap(day, _) {
      edit change = request.water_changes.first_where(listed => listed.day == day)
        else panic("it names a change")
      change.liters /= 2.0
      continue
    }

    for ion in Ion.all {
      cap = if is_capped { caps.get(ion) } else { 1e6 }
      expect follow(plan, request, ion) <= cap + 1e-6
      for day in plan.days {
        expect (day.end.get(ion) - best_end(request, day, ion, cap)).abs() <= 1e-6
      }
    }

    return
  }
}

// Checks each added change against the search, and that listing them gives the same days.
fn check_added_changes(request: Request, cap: Levels?) {
  plan = plan_under(request, cap)
  for at, day in plan.days {
    expected = best_liters(request, cap, plan.days[..at])
    expect day.is_change_added == (expected is not none)
    if expected is some(liters) {
      expect day.water_change is some(change)
        and (change.liters - liters).abs() <= 1e-6 * request.tank.liters
    }
  }

  water_changes = plan.days.filter_map(day => day.water_change)
  listing = Request { ..request, water_changes, offer: none }
  expect plan_under(listing, cap).days
    == plan.days.map(day => Day { ..day, is_change_added: false })
  for ion in Ion.all {
    widest = follow(plan, listing, ion)
    if cap is some(limit) { expect widest <= limit.get(ion) + 1e-6 }
  }
}

test "added changes go by the limited levels, and listing them gives the same plan" (
  sample: Sample,
  changes: List<Change>,
  offered: Offered,
  pumps: Pumps,
  lower: Mix?,
) {
  var request = request_with_offer(sample, changes, offered)
  request.limits = pumps.keeping_up(request.tank)
  check_added_changes(request, lower.map(mix => mix.between(caps / 2, caps)))
}

// These leave so little on top of consumption that dosing back takes days, or never ends.
fn Pumps.barely_keeping_up(self, tank: Tank) -> Limits {
  @between(tank.consumption, tank.consumption + caps / 10, tank)
}

// The tank's levels are from a cap below their targets to five above, so most have one that's
// stuck.
fn request_with_slow_pumps(sample: Sample, offered: Offered, pumps: Pumps) -> Request {
  var request = request_with_offer(sample, [], offered)
  target = request.tank.target
  request.tank.tested = sample.tested.between(target - caps, target + caps * 5)
  request.tank.consumption = request.tank.consumption + caps / 1000
  request.limits = pumps.barely_keeping_up(request.tank)
  request
}

test "within the interval after an added change, every level is back" (
  sample: Sample,
  offered: Offered,
  pumps: Pumps,
  lower: Mix?,
) {
  request = request_with_slow_pumps(sample, offered, pumps)
  plan = plan_under(request, lower.map(mix => mix.between(caps / 10, caps * 0.9)))
  for day in plan.days.filter(each_day => each_day.is_change_added) {
    deadline = day.number + offered.interval - 1
    if deadline > request.max_days { continue }

    // A schedule that stops sooner has to be back by its own end.
    end = plan.days[min(deadline, plan.days.size) - 1].end
    for ion in Ion.all {
      expect end.get(ion) >= min(day.start.get(ion), request.tank.target.get(ion)) - 1e-6
    }
  }
}

test "an added change is cut no further than dosing back needs" (
  sample: Sample,
  offered: Offered,
  pumps: Pumps,
  lower: Mix?,
) {
  request = request_with_slow_pumps(sample, offered, pumps)
  check_added_changes(request, lower.map(mix => mix.between(caps / 2, caps)))
}

// The keeper follows README.md, and gives a first day of at least 2 since the levels have just
// moved.
test "a keeper who plans again midway keeps to the interval, and gets no swing" (
  sample: Sample,
  offered: Offered,
  pumps: Pumps,
  days_followed: Gap,
) {
  request = request_with_slow_pumps(sample, offered, pumps)
  before = reef.plan(Request { ..request, min_days: days_followed, max_days: days_followed }).days
  last = before[days_followed - 1]

  days_ago = before.last_where(day => day.is_change_added).map(day => last.number + 1 - day.number)
  first_day = max(days_ago.map(days => offered.interval - days + 1) else 1, 2)
  offer = request.offer.map(water => Offer { ..water, first_day })
  again = reef.plan(Request { ..request, tank: Tank { ..request.tank, tested: last.end }, offer })

  both = before + again.days
  var latest: Int? = none
  for at, day in both {
    if day.water_change is none { continue }
    if latest is some(earlier) { expect at - earlier >= offered.interval }
    latest = at
    for ion in Ion.all {
      yesterday = both[max(at - 1, 0)].before_dosing.get(ion)
      expect (day.before_dosing.get(ion) - yesterday).abs() <= caps.get(ion) + 1e-6
    }
  }
}

test "a request is refused for a limit just when one is below consumption, whatever else it asks" (
  sample: Sample,
  changes: List<Change>,
  offered: Offered?,
  pumps: Pumps,
  lower: Mix?,
) {
  // With no offer, the changes may be of any size, so some of them pass the cap.
  var request = if offered is some(water) {
    request_with_offer(sample, changes, water)
  } else {
    request_for(sample, changes)
  }

  request.limits = pumps.falling_short(request.tank)
  cap = lower.map(mix => mix.between(caps / 2, caps))
  if Ion.all.first_where(ion => best_rise(request, ion) < -1e-9) is some(short) {
    expect plan_under(request, cap) fails :limit_too_low(ion) and ion == short
  } else {
    check_added_changes(request, cap) catch :change_exceeds_cap(_, _) { expect offered is none }
  }
}

// Returns the most of each additive that any day has or the tank consumes, with this much to spare.
fn limits_of(plan: Plan, spare: F64) -> Limits {
  most = Ion.all.map(ion => {
    used = plan.tank.consumption.get(ion) * plan.tank.liters / plan.tank.strength.get(ion)
    max(plan.days.map(day => day.milliliters.get(ion)).max() else 0.0, max(used, 1e-9))
  })

  Limits { calcium: most[0] + spare, alkalinity: most[1] + spare, magnesium: most[2] + spare }
}

test "limits that cover consumption, and that a plan never goes over, change nothing" (
  sample: Sample,
  changes: List<Change>,
  offered: Offered,
  lower: Mix?,
) {
  request = request_with_offer(sample, changes, offered)
  cap = lower.map(mix => mix.between(caps / 2, caps))
  free = plan_under(request, cap)
  expect plan_under(Request { ..request, limits: limits_of(free, 0.01) }, cap).days == free.days

  // A limit that ties with a day that's held back may differ by rounding.
  tied = plan_under(Request { ..request, limits: limits_of(free, 0.0) }, cap)
  if request.water_changes.is_empty() { expect tied.days == free.days }
  expect tied.days.size == free.days.size and tied.days_to_target() == free.days_to_target()
  for at, day in free.days {
    expect tied.days[at].is_change_added == day.is_change_added
    for ion in Ion.all {
      expect (tied.days[at].dose.get(ion) - day.dose.get(ion)).abs() <= 1e-9
      expect (tied.days[at].end.get(ion) - day.end.get(ion)).abs() <= 1e-9
    }
  }
}
