// What holds each morning while a schedule is planned, and the lemmas that carry it to the next.

part of reef

// These days are the start of the request's schedule, and the next morning has this listed change.
spec fn Request.is_under_way(self, days: [Day], cap: Levels, listed: WaterChange?) -> Bool {
  now = levels_after(@tank.tested, days, days.size)
  are_levels(now)
    and are_dosed_by_the_rules(days, @setup_under(cap), listed)
    and (if days.last() is some(last) {
      are_levels(last.before_dosing) and last.leaves_room_for(listed, @tank, cap)
    })
    and has_changes_so_far(days, @water_changes)
    and follows_the_offer(days, self, cap)
    and (every day in days { day.adds_nothing_above(@ceiling_in_force()) })
    and holds_steady(days, self)
    // Only a listed change can be refused, and none is added until those are over.
    and if any change in @water_changes { change.day > days.size } {
      (every day in days { not day.is_change_added })
        and every ion: Ion { @spans(ion, now.get(ion)) }
    }
}

// plan_day accepts an added change, and has a fair reason if it refuses a listed one.
proof fn change_fits_or_is_refused_fairly(
  request: Request,
  cap: Levels,
  days: List<Day>,
  listed: WaterChange?,
  added: WaterChange?,
) {
  spec setup = request.setup_under(cap)
  spec now = levels_after(request.tank.tested, days, days.size)

  require fits_in_a_list(days), request.is_valid(), setup.is_valid()
  require request.is_under_way(days, cap, listed), request.lists_on(days.size + 1, listed)
  require request.should_add(days, added, cap)

  claim if added is some(change) {
    listed is none and change.fits(setup.tank.liters) and stays_near(change, now, setup)
  }

  claim every ion: Ion {
    if listed is some(change) and change.swing(now, request.tank.liters, ion) > cap.get(ion) {
      request.passes_cap_on(days.size + 1, ion, cap) and not request.is_gentle(cap)
    }
  }

  if added is some(change) { added_change_fits(request, cap, days, change) }
  if listed is not none {
    refusal_is_fair(request, cap, days, listed)
    gentle_change_fits(request, cap, now, listed)
  }
}

// `today` is what plan_day gave, with the `next` morning's listed change in view.
proof fn day_extends_the_schedule(
  request: Request,
  cap: Levels,
  days: [Day],
  today: Day,
  next: WaterChange?,
  latest: Int,
) {
  spec setup = request.setup_under(cap)
  spec listed = listed_change(today)
  spec added = added_change(today)

  require fits_in_a_list(days), request.is_valid(), setup.is_valid()
  require request.is_under_way(days, cap, listed), request.has_latest_change(days, latest)
  require request.lists_on(days.size + 1, listed), request.should_add(days, added, cap)
  require today.number == days.size + 1, if today.is_change_added { added is not none }
  require identical(today.start, levels_after(setup.tank.tested, days, days.size))
  require today.is_dosed_under(setup), today.has_room_for_its_change(setup.tank, cap)
  require today.leaves_room_for(next, setup.tank, cap)
  require today.loses_no_time(setup.tank, cap, setup.max_dose, next)

  spec new_latest = if today.is_change_added { today.number } else { latest }
  claim request.is_under_way(days + [today], cap, next)
  claim request.has_latest_change(days + [today], new_latest)

  if added is some(change) {
    added_change_fits(request, cap, days, change)
    added_change_raises_nothing(today, setup)
  }

  dosing_goes_on(days, today, setup, next)
  offer_is_still_followed(request, cap, days, today, added)
  latest_change_is_kept(request, days, today, latest, new_latest)
  still_holds_steady(request, days, today)
}

proof fn dosing_goes_on(days: [Day], today: Day, setup: Setup, next: WaterChange?) {
  require setup.is_valid(), are_dosed_by_the_rules(days, setup, listed_change(today))
  require if days.last() is some(last) {
    last.leaves_room_for(today.water_change, setup.tank, setup.cap)
  }

  require today.number == days.size + 1
  require identical(today.start, levels_after(setup.tank.tested, days, days.size))
  require today.is_dosed_under(setup), today.has_room_for_its_change(setup.tank, setup.cap)
  require today.loses_no_time(setup.tank, setup.cap, setup.max_dose, next)

  claim are_dosed_by_the_rules(days + [today], setup, next)

  if days.size > 0 {
    day.room_is_enough(days[days.size - 1], today, setup.tank, setup.cap)
  }
}
