// The lemmas that carry the rules for an added change from one day to a whole schedule.

part of reef

// This is the day of the last change that's listed or already added, or 0 if there's none.
spec fn Request.has_latest_change(self, days: [Day], latest: Int) -> Bool {
  opaque

  (every change in @water_changes { 1 <= change.day <= latest })
    and (every at, day in days { day.water_change is none or at < latest })
    and if latest > days.size {
      any change in @water_changes { change.day == latest }
    } else {
      latest == 0 or (latest > 0 and days[latest - 1].water_change is not none)
    }
}

proof fn latest_change_is_kept(
  request: Request,
  days: [Day],
  today: Day,
  before: Int,
  latest: Int,
) {
  require request.has_latest_change(days, before)
  require if today.is_change_added {
    today.water_change is not none
      and latest == days.size + 1
      and every change in request.water_changes { change.day <= days.size }
  } else {
    latest == before
      and (today.water_change is not none)
        == any change in request.water_changes { change.day == days.size + 1 }
  }

  claim request.has_latest_change(days + [today], latest)
}

proof fn offer_is_still_followed(
  request: Request,
  cap: Levels,
  days: [Day],
  today: Day,
  added: WaterChange?,
) {
  require follows_the_offer(days, request, cap), request.should_add(days, added, cap)
  require today.is_change_added == (added is not none)
  require if today.is_change_added { identical(today.water_change, added) }

  claim follows_the_offer(days + [today], request, cap)
}

// What the rest of a schedule needs to know about a change that's about to be added.
proof fn added_change_fits(request: Request, cap: Levels, days: [Day], change: WaterChange) {
  spec setup = request.setup_under(cap)
  spec now = levels_after(setup.tank.tested, days, days.size)

  require fits_in_a_list(days)
  require request.is_valid(), setup.is_valid(), request.should_add(days, some(change), cap)
  require are_levels(now)

  claim change.fits(setup.tank.liters)
    and every listed in request.water_changes { listed.day <= days.size }
  claim request.offer is some(offered) and identical(change.salt_mix, offered.salt_mix)
  claim not have_arrived(now, setup.tank.target, setup.ceiling)
  claim stays_near(change, now, setup)
  claim stays_under(change, now, setup)
  claim if days.size > 0 {
    days[days.size - 1].leaves_room_for(some(change), setup.tank, cap)
  }

  if request.offer is some(offered) {
    morning = request.morning_after(days, offered, cap)
    offer.stuck_level_is_high(offered, now, setup)
    room_is_kept(morning, change, setup)
    if days.size > 0 { room_was_left(days[days.size - 1], morning, change, setup) }
  }
}

proof fn room_is_kept(morning: Morning, change: WaterChange, setup: Setup) {
  require morning.has_room_for(change, setup)

  claim stays_near(change, morning.levels, setup)
  claim stays_under(change, morning.levels, setup)
}

proof fn room_was_left(last: Day, morning: Morning, change: WaterChange, setup: Setup) {
  require morning.has_room_for(change, setup), are_levels(setup.cap)
  require identical(morning.levels, last.end), identical(morning.yesterday, last.before_dosing)

  claim last.leaves_room_for(some(change), setup.tank, setup.cap)

  prove every ion: Ion {
    setup.cap.get(ion) + margin.added_change <= setup.cap.get(ion) + margin.overnight
  }
}

spec fn stays_near(change: WaterChange, now: Levels, setup: Setup) -> Bool {
  every ion: Ion {
    (change.level_after(now, setup.tank.liters, ion) - now.get(ion)).abs()
      <= setup.cap.get(ion) + margin.added_change
  }
}

spec fn stays_under(change: WaterChange, now: Levels, setup: Setup) -> Bool {
  every ion: Ion {
    change.level_after(now, setup.tank.liters, ion)
      <= max(now.get(ion), setup.ceiling.get(ion)) + margin.added_change
  }
}

proof fn added_change_raises_nothing(today: Day, setup: Setup) {
  require are_levels(today.start), are_levels(today.before_dosing), are_levels(setup.ceiling)
  require today.has_room_for_its_change(setup.tank, setup.cap)
  require today.water_change is some(change) and stays_under(change, today.start, setup)

  claim today.adds_nothing_above(setup.ceiling)

  if today.water_change is some(change) {
    prove every ion: Ion {
      today.before_dosing.get(ion) <= max(today.start.get(ion), setup.ceiling.get(ion)) + 1e-6
    } by {
      blend_stays_under(
        today.before_dosing.get(ion),
        change.level_after(today.start, setup.tank.liters, ion),
        today.start.get(ion),
        setup.ceiling.get(ion),
      )
    }
  }
}

proof fn blend_stays_under(blended: F64, after: F64, start: F64, ceiling: F64) {
  require is_level(blended), is_level(start), is_level(ceiling)
  require (blended - after).abs() <= margin.float_error,
    after <= max(start, ceiling) + margin.added_change

  claim blended <= max(start, ceiling) + 1e-6
}

proof fn still_holds_steady(request: Request, days: [Day], today: Day) {
  require request.is_valid(), holds_steady(days, request), today.follows_the_rules(request.tank)
  require identical(today.start, levels_after(request.tank.tested, days, days.size))
  require if today.water_change is some(change) {
    (any listed in request.water_changes { identical(listed, change) })
      or (request.offer is some(offered)
        and identical(change.salt_mix, offered.salt_mix)
        and not have_arrived(today.start, request.tank.target, request.ceiling_in_force()))
  }

  claim holds_steady(days + [today], request)

  prove every ion: Ion {
    if request.is_settled(ion) { today.leaves_alone(request.tank.target, ion) }
  }
}
