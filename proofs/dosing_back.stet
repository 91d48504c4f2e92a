// The lemmas that follow a level from an added change to the end of its interval.

part of reef

// Each rule for a day allows a millionth. This is that, and room for the floats' own error.
const day_error = 1.1e-6

// How far under its floor an added change may leave a level. It's day_error and
// margin.added_change, rounded up.
const first_slip = 1.2e-6

// How much further behind a level may fall each day. It's day_error, and room for rounding a long
// interval's total. With first_slip, it has to stay under the three millionths a day that are
// promised. Together they also have to cover the two day_errors by which a capped day may stop
// short.
const daily_slip = 1.5e-6

proof fn added_changes_are_dosed_back(request: Request, cap: Levels, days: [Day]) {
  require fits_in_a_list(days),
    request.is_valid(),
    are_levels(cap),
    are_dosed_by_the_rules(days, request.setup_under(cap), none)
  require follows_the_offer(days, request, cap), has_changes_so_far(days, request.water_changes)

  claim levels_come_back(days, request)

  limits.limits_give_max_doses(request.limits, request.tank)
  if request.offer is some(offered) {
    count = offered.interval_days
    prove every at in 0..days.size {
      if days[at].is_change_added and count <= days.size - at {
        is_back(days[at], days[at + count - 1], request.tank, count)
      }
    } by {
      if days[at].is_change_added and count <= days.size - at {
        interval_is_left_alone(request, offered, cap, days, at)
        change_keeps_above_floor(request, offered, cap, days, at)
        prove every ion: Ion {
          days[at + count - 1].end.get(ion)
            >= back_of(days[at], request.tank, ion) - 3e-6 * F64(count)
        } by {
          level_comes_back(request, offered, cap, days, at, ion)
        }
      }
    }
  }
}

spec fn back_of(first: Day, tank: Tank, ion: Ion) -> F64 {
  min(first.start.get(ion), tank.target.get(ion))
}

// After the day at `at`, no change is listed, and none is added for the rest of the interval.
spec fn is_left_alone(days: [Day], at: Int, count: Int) -> Bool {
  every later, day in days {
    if later > at {
      listed_change(day) is none and (later >= at + count or day.water_change is none)
    }
  }
}

proof fn interval_is_left_alone(
  request: Request,
  offered: Offer,
  cap: Levels,
  days: [Day],
  at: Int,
) {
  require fits_in_a_list(days), identical(request.offer, some(offered))
  require follows_the_offer(days, request, cap), has_changes_so_far(days, request.water_changes)
  require 0 <= at < days.size, days[at].is_change_added

  claim is_left_alone(days, at, offered.interval_days)
}

proof fn added_change_was_called_for(
  request: Request,
  offered: Offer,
  cap: Levels,
  days: [Day],
  at: Int,
) {
  require fits_in_a_list(days), identical(request.offer, some(offered))
  require follows_the_offer(days, request, cap), 0 <= at < days.size, days[at].is_change_added

  claim request.is_free_after(days[..at], offered.interval_days)
  claim days[at].water_change is some(change)
    and offered.covers(change)
    and request.morning_after(days[..at], offered, cap).can_dose_back(change, request.tank)
}

spec fn Request.rise_of(self, ion: Ion) -> F64 {
  offer.rise_of(@limits.as_doses(@tank).get(ion), @tank.consumption.get(ion))
}

// The change leaves each level no further from "back" than its limit can raise it in `count` days.
spec fn Request.leaves_a_way_back(self, first: Day, count: Int) -> Bool {
  are_levels(first.start) and every ion: Ion {
    can_get_back(first.before_dosing.get(ion), back_of(first, @tank, ion), @rise_of(ion), count, 0)
  }
}

proof fn change_keeps_above_floor(
  request: Request,
  offered: Offer,
  cap: Levels,
  days: [Day],
  at: Int,
) {
  require fits_in_a_list(days), request.is_valid(), identical(request.offer, some(offered))
  require follows_the_offer(days, request, cap),
    are_dosed_by_the_rules(days, request.setup_under(cap), none)
  require 0 <= at < days.size, days[at].is_change_added, offered.interval_days <= days.size
  require are_max_doses(request.limits.as_doses(request.tank))

  claim request.leaves_a_way_back(days[at], offered.interval_days)

  added_change_was_called_for(request, offered, cap, days, at)
  (tank, first) = (request.tank, days[at])
  morning = request.morning_after(days[..at], offered, cap)
  prove identical(first.start, levels_after(tank.tested, days[..at], at))
  if first.water_change is some(change) {
    prove every ion: Ion {
      can_get_back(
        first.before_dosing.get(ion),
        back_of(first, tank, ion),
        request.rise_of(ion),
        offered.interval_days,
        0,
      )
    } by {
      blend_leaves_a_way_back(offered, request.setup_under(cap), morning, first, change, ion)
    }
  }
}

proof fn blend_leaves_a_way_back(
  offered: Offer,
  setup: Setup,
  morning: Morning,
  first: Day,
  change: WaterChange,
  ion: Ion,
) {
  spec tank = setup.tank

  require tank.is_valid(), are_max_doses(setup.max_dose), offered.is_valid(tank.liters)
  require offered.interval_days <= Size.max_items(), offered.covers(change)
  require are_levels(first.start), are_levels(first.before_dosing)
  require change.blends(first.start, tank.liters, first.before_dosing)
  require identical(morning.levels, first.start), morning.can_dose_back(change, tank)
  require identical(morning.floor, offered.floors(first.start, setup))

  spec back = back_of(first, tank, ion)
  spec rise = offer.rise_of(setup.max_dose.get(ion), tank.consumption.get(ion))
  claim can_get_back(first.before_dosing.get(ion), back, rise, offered.interval_days, 0)

  share_is_of_the_whole(change.liters, tank.liters)
  prove identical(morning.floor.get(ion), back - min(rise * F64(offered.interval_days), back)) by {
    cases ion
  }

  prove is_level(back) and is_up_to_unlimited(rise)
  floor_leaves_a_way_back(
    first.before_dosing.get(ion),
    first.start.get(ion),
    change.salt_mix.get(ion),
    change.liters / tank.liters,
    back,
    rise,
    offered.interval_days,
  )
}

proof fn share_is_of_the_whole(liters: F64, tank_liters: F64) {
  require 0.0 < liters <= tank_liters <= F64.max_value()

  claim 0.0 <= liters / tank_liters <= 1.0
}

proof fn level_comes_back(
  request: Request,
  offered: Offer,
  cap: Levels,
  days: [Day],
  at: Int,
  ion: Ion,
) {
  spec count = offered.interval_days

  require fits_in_a_list(days),
    request.tank.is_valid(),
    are_levels(cap),
    are_dosed_by_the_rules(days, request.setup_under(cap), none)
  require 0 <= at, 1 <= count <= days.size - at, is_left_alone(days, at, count)
  require request.leaves_a_way_back(days[at], count),
    are_max_doses(request.limits.as_doses(request.tank))

  claim days[at + count - 1].end.get(ion)
    >= back_of(days[at], request.tank, ion) - 3e-6 * F64(count)

  way_back_lasts(request, cap, days, at, ion, count, count)
  nothing_is_left(
    days[at + count - 1].end.get(ion),
    back_of(days[at], request.tank, ion),
    request.rise_of(ion),
    count,
  )
}

// After each day of the interval, the days that are left can still bring the level back. It's also
// within one cap of that, so a day that the cap stops short is enough.
proof fn way_back_lasts(
  request: Request,
  cap: Levels,
  days: [Day],
  at: Int,
  ion: Ion,
  count: Int,
  gone: Int,
) {
  require fits_in_a_list(days),
    request.tank.is_valid(),
    are_levels(cap),
    are_dosed_by_the_rules(days, request.setup_under(cap), none)
  require 0 <= at, 1 <= gone <= count <= days.size - at, is_left_alone(days, at, count)
  require request.leaves_a_way_back(days[at], count),
    are_max_doses(request.limits.as_doses(request.tank))
  decreases gone

  spec back = back_of(days[at], request.tank, ion)
  spec today = days[at + gone - 1]
  claim can_get_back(today.end.get(ion), back, request.rise_of(ion), count, gone)
  claim is_near(today.end.get(ion), back, cap.get(ion))

  tank = request.tank
  prove today.keeps_within(cap)
    and today.follows_the_rules(tank)
    and are_levels(today.before_dosing)
    and are_levels(today.end)
  if gone > 1 {
    way_back_lasts(request, cap, days, at, ion, count, gone - 1)
    prove identical(today.start, days[at + gone - 2].end) and are_levels(today.start)
  } else {
    swing_leaves_it_near(today.start.get(ion), today.before_dosing.get(ion), back, cap.get(ion))
  }

  day_keeps_the_way_back(today, tank, cap, request.limits.as_doses(tank), ion, back, count, gone)
}

proof fn day_keeps_the_way_back(
  today: Day,
  tank: Tank,
  cap: Levels,
  max_dose: Levels,
  ion: Ion,
  back: F64,
  count: Int,
  gone: Int,
) {
  spec rise = offer.rise_of(max_dose.get(ion), tank.consumption.get(ion))

  require tank.is_valid(),
    are_levels(cap),
    are_max_doses(max_dose),
    1 <= gone <= count <= Size.max_items()
  require are_levels(today.start), are_levels(today.before_dosing), are_levels(today.end)
  require today.follows_the_rules(tank),
    today.doses_at_most(max_dose),
    today.loses_no_time(tank, cap, max_dose, none)
  require 0.0 <= back <= tank.target.get(ion),
    can_get_back(today.before_dosing.get(ion), back, rise, count, gone - 1)
  require is_near(today.start.get(ion), back, cap.get(ion)),
    is_near(today.before_dosing.get(ion), back, cap.get(ion))

  claim can_get_back(today.end.get(ion), back, rise, count, gone)
  claim is_near(today.end.get(ion), back, cap.get(ion))

  (level, end) = (today.before_dosing.get(ion), today.end.get(ion))
  dose_makes_progress(
    today.start.get(ion),
    level,
    end,
    tank.target.get(ion),
    today.dose.get(ion),
    tank.consumption.get(ion),
    max_dose.get(ion),
    cap.get(ion),
    back,
  )
  progress_keeps_the_way_back(level, end, back, rise, count, gone)
}

spec fn is_near(level: F64, back: F64, cap: F64) -> Bool { level >= back - cap - day_error }

// The days that are left of `count` can raise the level to `back`, but for the rounding so far.
spec fn can_get_back(level: F64, back: F64, rise: F64, count: Int, gone: Int) -> Bool {
  opaque

  if 0 <= gone <= count <= Size.max_items() {
    back - level - first_slip - daily_slip * F64(gone) <= rise * F64(count - gone)
  }
}

proof fn swing_leaves_it_near(start: F64, level: F64, back: F64, cap: F64) {
  require is_level(start), is_level(level), is_level(cap), 0.0 <= back <= start
  require (start - level).abs() <= cap + 1e-6

  claim is_near(start, back, cap) and is_near(level, back, cap)
}

proof fn floor_leaves_a_way_back(
  level: F64,
  start: F64,
  fresh: F64,
  share: F64,
  back: F64,
  rise: F64,
  count: Int,
) {
  require is_level(level), is_level(start), is_level(fresh), is_level(back), 0.0 <= share <= 1.0
  require is_up_to_unlimited(rise), 1 <= count <= Size.max_items()
  require (level - (start * (1.0 - share) + fresh * share)).abs() <= 1e-6
  require water.mix(start, fresh, share)
    >= back - min(rise * F64(count), back) - margin.added_change

  claim can_get_back(level, back, rise, count, 0)
}

proof fn dose_makes_progress(
  start: F64,
  level: F64,
  end: F64,
  target: F64,
  dose: F64,
  consumption: F64,
  max_dose: F64,
  cap: F64,
  back: F64,
) {
  require is_level(start),
    is_level(level),
    is_level(end),
    is_level(target),
    is_level(consumption),
    is_level(cap)
  require is_dose(dose), is_up_to_unlimited(max_dose), 0.0 <= back <= target
  require is_near(start, back, cap),
    is_near(level, back, cap),
    levels.is_between(end, level, target)
  require (level + dose - consumption - end).abs() <= 1e-6
  require end >= target
    or end - start >= cap - 1e-6
    or end - level >= cap - 1e-6
    or dose >= max_dose - margin.float_error

  claim is_near(end, back, cap)
  claim end >= back - 2.0 * day_error
    or end - level >= offer.rise_of(max_dose, consumption) - day_error
}

proof fn progress_keeps_the_way_back(
  level: F64,
  end: F64,
  back: F64,
  rise: F64,
  count: Int,
  gone: Int,
) {
  require is_level(level), is_level(end), is_level(back), is_up_to_unlimited(rise)
  require 1 <= gone <= count <= Size.max_items(), can_get_back(level, back, rise, count, gone - 1)
  require end >= back - 2.0 * day_error or end - level >= rise - day_error

  claim can_get_back(end, back, rise, count, gone)

  (reach, slip) = (rise * F64(count - gone), daily_slip * F64(gone))
  (old_reach, old_slip) = (rise * F64(count - (gone - 1)), daily_slip * F64(gone - 1))
  if reach <= 1e6 {
    one_more_day_adds_the_rise(rise, count - gone, count - (gone - 1))
  }

  gap_can_still_close(level, end, back, rise, old_slip, slip, old_reach, reach)
}

proof fn gap_can_still_close(
  level: F64,
  end: F64,
  back: F64,
  rise: F64,
  old_slip: F64,
  slip: F64,
  old_reach: F64,
  reach: F64,
) {
  require is_level(level), is_level(end), is_level(back), is_up_to_unlimited(rise)

  // A slip is daily_slip times a count of days, and a reach is a rise times one. A list has at most
  // 2^48 days, which gives the upper bounds. A slip that large may be rounded by up to 1e-7.
  require 0.0 <= old_slip <= 5e8, 0.0 <= slip <= 5e8, 0.0 <= reach <= 1e22, 0.0 <= old_reach <= 1e22
  require slip >= daily_slip - 1e-7, slip - old_slip >= daily_slip - 2e-7
  require reach > 1e6 or old_reach <= reach + rise + margin.float_error
  require back - level - first_slip - old_slip <= old_reach
  require end >= back - 2.0 * day_error or end - level >= rise - day_error

  claim back - end - first_slip - slip <= reach
}

proof fn one_more_day_adds_the_rise(rise: F64, fewer: Int, more: Int) {
  require is_up_to_unlimited(rise), 0 <= fewer <= Size.max_items(), more == fewer + 1
  require rise * F64(fewer) <= 1e6

  claim rise * F64(more) <= rise * F64(fewer) + rise + margin.float_error
}

proof fn nothing_is_left(end: F64, back: F64, rise: F64, count: Int) {
  require is_level(end), is_level(back), is_up_to_unlimited(rise), 1 <= count <= Size.max_items()
  require can_get_back(end, back, rise, count, count)

  claim end >= back - 3e-6 * F64(count)
}
