// Checks whole plans for generated requests, mostly against the model in simulation.tests.

import reef { Day, Ion, Levels, Limits, Offer, Plan, Request, Tank, WaterChange }
import ./samples {
  Change, Gap, Mix, Offered, Percent, Pumps, Sample, caps, plain_request, poor, request_with_offer,
  request_with_slow_pumps,
}
import ./simulation { after, best_end, best_liters, best_rise, follow }

fn plan_under(request: Request, cap: Levels?) -> Plan {
  if cap is some(most) { reef.plan(request, most) } else { reef.plan_uncapped(request) }
}

// Halves each listed change that's refused until it fits, as a keeper would. `on_refusal` is given
// the request as it was refused, the change and the ion.
fn plan_halving(
  edit request: Request,
  cap: Levels?,
  on_refusal: fn(Request, WaterChange, Ion),
) -> Plan {
  loop {
    return plan_under(request, cap) catch :change_exceeds_cap(day, ion) {
      at = request.water_changes.find_where(listed => listed.day == day)
        else panic("it names a change")
      on_refusal(request, request.water_changes[at], ion)
      request.water_changes[at].liters /= 2.0
      continue
    }
  }
}

// Checks that each day ends where the search finds, and that a keeper who follows it gets no swing.
fn check_days(plan: Plan, request: Request, cap: Levels?) {
  for ion in Ion.all {
    // No level can move by more than a million.
    most = cap?.get(ion) else 1e6
    expect follow(plan, request, ion) <= most + 1e-6
    for day in plan.days {
      expect (day.end.get(ion) - best_end(request, day, ion, most)).abs() <= 1e-6
    }
  }
}

// Checks that each morning gets the change that the search finds, and that listing those changes
// gives the same plan, in which a keeper gets no swing.
fn check_added_changes(request: Request, cap: Levels?) {
  plan = plan_under(request, cap)
  for at, day in plan.days {
    expected = best_liters(request, cap, plan.days[..at])
    expect day.is_change_added == (expected is not none)
    if expected is some(liters) {
      expect day.water_change is some(change)
        and (change.liters - liters).abs() <= 1e-6 * request.tank.liters
    }
  }

  water_changes = plan.days.filter_map(day => day.water_change)
  listing = Request { ..request, water_changes, offer: none }
  listed = plan_under(listing, cap)
  expect listed.days == plan.days.map(day => Day { ..day, is_change_added: false })
  expect listed.days_to_target() == plan.days_to_target()
  for ion in Ion.all {
    widest = follow(plan, listing, ion)
    if cap is some(most) { expect widest <= most.get(ion) + 1e-6 }
  }
}

// Returns the most of each additive that any day has or the tank consumes, with this much to spare.
fn limits_of(plan: Plan, spare: F64) -> Limits {
  most = Ion.all.map(ion => {
    used = plan.tank.consumption.get(ion) * plan.tank.liters / plan.tank.strength.get(ion)
    max(plan.days.map(day => day.milliliters.get(ion)).max() else 0.0, max(used, 1e-9))
  })

  Limits { calcium: most[0] + spare, alkalinity: most[1] + spare, magnesium: most[2] + spare }
}

// Doses and days

test "a keeper who follows a capped plan gets its levels, and no swing" (
  sample: Sample,
  changes: List<Change>,
) {
  var request = plain_request(sample, changes)
  plan = plan_halving(edit request, caps, (refused, change, _) => {
    // These waters are never 13 caps apart, so a thirteenth of the tank always fits.
    expect change.liters > refused.tank.liters / 13.0
  })

  for ion in Ion.all { expect follow(plan, request, ion) <= caps.get(ion) + 1e-6 }
}

test "an uncapped plan is never refused, and leaves no level low" (
  sample: Sample,
  changes: List<Change>,
) {
  request = plain_request(sample, changes)
  plan = reef.plan_uncapped(request)
  for ion in Ion.all {
    _ = follow(plan, request, ion)
    expect plan.days.all(day => day.end.get(ion) >= request.tank.target.get(ion))
  }
}

test "a tank at its targets gets exactly its consumption, through changes of matching water" (
  sample: Sample,
  changes: List<Change>,
) {
  settled = Sample { ..sample, tested: sample.target }
  matching = changes.map(change => Change { ..change, salt_mix: sample.target })
  request = Request { ..plain_request(settled, matching), min_days: 10 }

  for plan in [reef.plan(request), reef.plan_uncapped(request)] {
    expect plan.days.size >= 10
    expect plan.days.all(day => day.dose == request.tank.consumption)
  }
}

test "the number of days is the distance over the daily rate, rounded up" (
  tested: Percent,
  target: Percent,
  used: Percent,
  cap: Percent,
) {
  // This is all in whole hundredths of a dKH, so the expected count is exact.
  (start, goal, rise) = (400 + 9 * tested, 400 + 9 * target, max(cap, 1))
  rate = if start <= goal { rise } else { min(rise, 2 * used) }
  expected: Int? = if rate == 0 { none } else { (goal - start).abs().ceil_div(rate) }

  tank = Tank {
    liters: 100.0,
    tested: Levels { ..poor, alkalinity: F64(start) / 100.0 },
    target: Levels { ..poor, alkalinity: F64(goal) / 100.0 },
    consumption: Levels { ..caps, alkalinity: F64(2 * used) / 100.0 },
    strength: caps,
  }

  lower = Levels { ..caps, alkalinity: F64(rise) / 100.0 }
  expect reef.plan(Request { tank, max_days: 900 }, lower).days_to_target() == expected
}

// Listed water changes

test "small water changes are accepted under a lower cap, and the tank keeps to that cap" (
  sample: Sample,
  changes: List<Change>,
  lower: Mix,
) {
  cap = lower.between(caps / 10, caps * 0.9)
  var request = plain_request(sample, changes)

  // These waters are never 13 usual caps apart, so they're never 130 of the lowest.
  for edit change in request.water_changes { change.liters /= 130.0 }

  plan = reef.plan(request, cap)
  for ion in Ion.all { expect follow(plan, request, ion) <= cap.get(ion) + 1e-6 }
}

test "a level is held back only as far as the cap needs, and a refused change really passes it" (
  sample: Sample,
  changes: List<Change>,
  lower: Mix,
) {
  cap = lower.between(caps / 2, caps)
  var request = plain_request(sample, changes)
  plan = plan_halving(edit request, cap, (refused, change, ion) => {
    // Without this change and the later ones, the plan shows how the day before would begin.
    water_changes = refused.water_changes.filter(listed => listed.day < change.day)
    earlier = reef.plan(Request { ..refused, water_changes, min_days: change.day }, cap)
    morning = if change.day == 1 {
      refused.tank.tested.get(ion)
    } else {
      best_end(refused, earlier.days[change.day - 2], ion, cap.get(ion))
    }

    expect (after(change, refused.tank, ion, morning) - morning).abs() > cap.get(ion)
  })

  check_days(plan, request, cap)
}

// Limits

test "each day under limits ends where a search finds, and a keeper who follows it gets no swing" (
  sample: Sample,
  changes: List<Change>,
  pumps: Pumps,
  is_capped: Bool,
) {
  var request = plain_request(sample, changes)
  request.limits = pumps.keeping_up(request.tank)
  cap: Levels? = if is_capped { caps } else { none }
  plan = plan_halving(edit request, cap, (_, _, _) => {})
  check_days(plan, request, cap)
}

test "limits that cover consumption, and that a plan never goes over, change nothing" (
  sample: Sample,
  changes: List<Change>,
  offered: Offered,
  lower: Mix?,
) {
  request = request_with_offer(sample, changes, offered)
  cap = lower.map(mix => mix.between(caps / 2, caps))
  free = plan_under(request, cap)
  expect plan_under(Request { ..request, limits: limits_of(free, 0.01) }, cap).days == free.days

  // A limit that ties with a day that's held back may differ by rounding.
  tied = plan_under(Request { ..request, limits: limits_of(free, 0.0) }, cap)
  if request.water_changes.is_empty() { expect tied.days == free.days }
  expect tied.days.size == free.days.size and tied.days_to_target() == free.days_to_target()
  for at, day in free.days {
    expect tied.days[at].is_change_added == day.is_change_added
    for ion in Ion.all {
      expect (tied.days[at].dose.get(ion) - day.dose.get(ion)).abs() <= 1e-9
      expect (tied.days[at].end.get(ion) - day.end.get(ion)).abs() <= 1e-9
    }
  }
}

test "a request is refused for a limit just when one is below consumption, whatever else it asks" (
  sample: Sample,
  changes: List<Change>,
  offered: Offered?,
  pumps: Pumps,
  lower: Mix?,
) {
  // With no offer, the changes may be of any size, so some of them pass the cap.
  var request = if offered is some(water) {
    request_with_offer(sample, changes, water)
  } else {
    plain_request(sample, changes)
  }

  request.limits = pumps.falling_short(request.tank)
  cap = lower.map(mix => mix.between(caps / 2, caps))
  if Ion.all.first_where(ion => best_rise(request, ion) < -1e-9) is some(short) {
    expect plan_under(request, cap) fails :limit_too_low(ion) and ion == short
  } else {
    check_added_changes(request, cap) catch :change_exceeds_cap(_, _) { expect offered is none }
  }
}

// Added water changes

test "each morning gets the change that a search finds, and listing them gives the same plan" (
  sample: Sample,
  changes: List<Change>,
  offered: Offered,
  lower: Mix?,
) {
  request = request_with_offer(sample, changes, offered)
  check_added_changes(request, lower.map(mix => mix.between(caps / 2, caps)))
}

test "added changes go by the limited levels, and listing them gives the same plan" (
  sample: Sample,
  changes: List<Change>,
  offered: Offered,
  pumps: Pumps,
  lower: Mix?,
) {
  var request = request_with_offer(sample, changes, offered)
  request.limits = pumps.keeping_up(request.tank)
  check_added_changes(request, lower.map(mix => mix.between(caps / 2, caps)))
}

test "an added change is cut no further than dosing back needs" (
  sample: Sample,
  offered: Offered,
  pumps: Pumps,
  lower: Mix?,
) {
  request = request_with_slow_pumps(sample, offered, pumps)
  check_added_changes(request, lower.map(mix => mix.between(caps / 2, caps)))
}

test "within the interval after an added change, every level is back" (
  sample: Sample,
  offered: Offered,
  pumps: Pumps,
  lower: Mix?,
) {
  request = request_with_slow_pumps(sample, offered, pumps)
  plan = plan_under(request, lower.map(mix => mix.between(caps / 10, caps * 0.9)))
  for day in plan.days.filter(each_day => each_day.is_change_added) {
    deadline = day.number + offered.interval - 1
    if deadline > request.max_days { continue }

    // A schedule that stops sooner has to be back by its own end.
    end = plan.days[min(deadline, plan.days.size) - 1].end
    for ion in Ion.all {
      expect end.get(ion) >= min(day.start.get(ion), request.tank.target.get(ion)) - 1e-6
    }
  }
}

// The keeper follows README.md, and gives a first day of at least 2 since the levels have just
// moved.
test "a keeper who plans again midway keeps to the interval, and gets no swing" (
  sample: Sample,
  offered: Offered,
  pumps: Pumps,
  days_followed: Gap,
) {
  request = request_with_slow_pumps(sample, offered, pumps)
  before = reef.plan(Request { ..request, min_days: days_followed, max_days: days_followed }).days
  last = before[days_followed - 1]

  days_ago = before.last_where(day => day.is_change_added).map(day => last.number + 1 - day.number)
  first_day = max(days_ago.map(days => offered.interval - days + 1) else 1, 2)
  offer = request.offer.map(water => Offer { ..water, first_day })
  again = reef.plan(Request { ..request, tank: Tank { ..request.tank, tested: last.end }, offer })

  both = before + again.days
  var latest: Int? = none
  for at, day in both {
    if day.water_change is none { continue }
    if latest is some(earlier) { expect at - earlier >= offered.interval }
    latest = at
    for ion in Ion.all {
      yesterday = both[max(at - 1, 0)].before_dosing.get(ion)
      expect (day.before_dosing.get(ion) - yesterday).abs() <= caps.get(ion) + 1e-6
    }
  }
}
