// The terms that the claims in reef.stet are written in.

part of reef

pub spec fn Plan.levels_after(self, count: Int) -> Levels {
  levels_after(@tank.tested, @days, count)
}

spec fn levels_after(tested: Levels, days: [Day], count: Int) -> Levels {
  if 1 <= count <= days.size { days[count - 1].end } else { tested }
}

// A lemma's lists can be longer than code's, so one that keeps its days or their count in one of
// code's types has to require this. If it doesn't, only an importer's release fails.
spec fn fits_in_a_list(days: [Day]) -> Bool { days.size <= Size.max_items() }

spec fn have_arrived(now: Levels, target: Levels, ceiling: Levels) -> Bool {
  every ion: Ion { target.get(ion) <= now.get(ion) <= ceiling.get(ion) }
}

spec fn Request.ceiling_in_force(self) -> Levels {
  if @ceiling is some(given) { given } else { @tank.target }
}

spec fn Request.setup_under(self, cap: Levels) -> Setup {
  Setup { tank: @tank, ceiling: @ceiling_in_force(), cap, max_dose: @limits.as_doses(@tank) }
}

spec fn Plan.setup_under(self, cap: Levels) -> Setup {
  Setup { tank: @tank, ceiling: @ceiling, cap, max_dose: @limits.as_doses(@tank) }
}

// These are all of the rules for dosing, whatever the days' water changes are. They hold for a
// whole schedule, and for the start of one whose next morning has the `upcoming` listed change.
spec fn are_dosed_by_the_rules(days: [Day], setup: Setup, upcoming: WaterChange?) -> Bool {
  opaque

  is_chain(setup.tank.tested, days)
    and (every day in days { day.is_dosed_under(setup) })
    and is_safe_overnight(days, setup.cap)
    and lose_no_time(days, setup, upcoming)
}

// The days are numbered from 1, and each starts where the one before it ended.
spec fn is_chain(tested: Levels, days: [Day]) -> Bool {
  every at, day in days {
    day.number == at + 1 and identical(day.start, levels_after(tested, days, at))
  }
}

spec fn is_safe_overnight(days: [Day], cap: Levels) -> Bool {
  every at in 1..days.size { days[at - 1].leads_safely_into(days[at], cap) }
}

// An ion's level once this part of the day has gone, if the dose is spread evenly over it.
spec fn level_during(today: Day, ion: Ion, gone: F64) -> F64 {
  partway(today.before_dosing.get(ion), today.end.get(ion), gone)
}

spec fn partway(from: F64, to: F64, gone: F64) -> F64 { from + (to - from) * gone }

// Each day is judged by the next one's listed change, and the last by the one that's `upcoming`. An
// added change is no excuse for stopping short.
spec fn lose_no_time(days: [Day], setup: Setup, upcoming: WaterChange?) -> Bool {
  every at, day in days {
    next_change = if at + 1 < days.size { listed_change(days[at + 1]) } else { upcoming }
    day.loses_no_time(setup.tank, setup.cap, setup.max_dose, next_change)
  }
}

spec fn listed_change(today: Day) -> WaterChange? {
  if today.is_change_added { none } else { today.water_change }
}

spec fn added_change(today: Day) -> WaterChange? {
  if today.is_change_added { today.water_change } else { none }
}

// The numbers are written out, so that a slip in daily_cap can't change the claims too.
spec fn is_allowed(cap: Levels, ion: Ion) -> Bool {
  match ion {
    :calcium => 0.0 < cap.calcium <= 20.0
    :alkalinity => 0.0 < cap.alkalinity <= 1.0
    :magnesium => 0.0 < cap.magnesium <= 50.0
  }
}

spec fn Request.is_valid(self) -> Bool {
  @tank.is_valid()
    and (every ion: Ion { @tank.allows_ceiling(@ceiling_in_force(), ion) })
    and @limits.are_valid()
    and 0 <= @min_days <= @max_days
    and water.are_valid(@water_changes, @tank.liters, @max_days)
    and if @offer is some(offered) { offered.is_valid(@tank.liters) }
}

// What this refusal says about the request is true.
spec fn Request.deserves(self, problem: Problem) -> Bool {
  match problem {
    :bad_day_limits => not 0 <= @min_days <= @max_days
    :bad_ceiling(ion) => @ceiling is some(given) and not @tank.allows_ceiling(given, ion)
    :bad_limit(ion) => not @limits.is_valid(ion)
    :dose_overflows(ion) => @is_valid() and @tank.is_too_weak(ion)
    :change_exceeds_cap(_, _) => @is_valid()
    :limit_too_low(ion) => @is_valid()
      and @limits.get(ion) is not none
      and not limit_covers(@limits.as_doses(@tank).get(ion), @tank.consumption.get(ion))
    else => @tank.has_mistake(problem)
      or water.have_mistake(@water_changes, @tank.liters, @max_days, problem)
      or (@offer is some(offered) and offered.has_mistake(@tank.liters, problem))
  }
}

// If the days before this one are planned by the rules, its water change then passes the cap.
spec fn Request.passes_cap_on(self, day: Int, ion: Ion, cap: Levels) -> Bool {
  opaque

  any earlier: List<Day> { @passes_cap_after(earlier, day, ion, cap) }
}

spec fn Request.passes_cap_after(self, earlier: [Day], day: Int, ion: Ion, cap: Levels) -> Bool {
  morning = levels_after(@tank.tested, earlier, earlier.size)
  day == earlier.size + 1
    and has_changes_so_far(earlier, @water_changes)
    and (every planned in earlier { not planned.is_change_added })
    and any change in @water_changes {
      change.day == day
        and are_dosed_by_the_rules(earlier, @setup_under(cap), some(change))
        and change.swing(morning, @tank.liters, ion) > cap.get(ion)
    }
}

spec fn Request.is_realistic(self) -> Bool {
  @is_valid() and every ion: Ion { @tank.is_realistic(ion) }
}

// Each water change would keep to the cap in any water that the request names: the tank as it was
// tested, the tank at its targets, or a salt mix.
spec fn Request.is_gentle(self, cap: Levels) -> Bool {
  every change in @water_changes {
    every ion: Ion {
      change.swing(@tank.tested, @tank.liters, ion) <= cap.get(ion)
        and change.swing(@tank.target, @tank.liters, ion) <= cap.get(ion)
        and every other in @water_changes {
          change.swing(other.salt_mix, @tank.liters, ion) <= cap.get(ion)
        }
    }
  }
}

spec fn Plan.answers(self, request: Request) -> Bool {
  identical(@tank, request.tank)
    and identical(@limits, request.limits)
    and identical(@ceiling, request.ceiling_in_force())
    and is_long_enough(@days, request)
    and is_no_longer_than_needed(@days, request)
    and has_just_these_changes(@days, request.water_changes)
}

spec fn is_long_enough(days: [Day], request: Request) -> Bool {
  last = levels_after(request.tank.tested, days, days.size)
  request.min_days <= days.size <= request.max_days
    and (days.size == request.max_days
      or have_arrived(last, request.tank.target, request.ceiling_in_force()))
}

// Each day is there for a reason: it's within min_days, a water change is still to come, or the
// tank hasn't arrived by that morning.
spec fn is_no_longer_than_needed(days: [Day], request: Request) -> Bool {
  every day in days {
    day.number <= request.min_days
      or (any change in request.water_changes { change.day >= day.number })
      or not have_arrived(day.start, request.tank.target, request.ceiling_in_force())
  }
}

// The days have every listed change, and the ones that the offer calls for, and no others.
spec fn have_the_right_changes(days: [Day], request: Request, cap: Levels) -> Bool {
  has_just_these_changes(days, request.water_changes)
    and follows_the_offer(days, request, cap)
    and every day in days { day.adds_nothing_above(request.ceiling_in_force()) }
}

// This is the change that's listed for the day, or none if there isn't one.
spec fn Request.lists_on(self, day: Int, listed: WaterChange?) -> Bool {
  match listed {
    some(found) => found.day == day
      and found.fits(@tank.liters)
      and (any change in @water_changes { identical(change, found) })
      and every change in @water_changes { change.day != day or identical(change, found) }
    none => every change in @water_changes { change.day != day }
  }
}

spec fn has_just_these_changes(days: [Day], changes: [WaterChange]) -> Bool {
  (every change in changes { 1 <= change.day <= days.size }) and has_changes_so_far(days, changes)
}

// These days have the listed changes that fall on them, and any other is marked as added.
spec fn has_changes_so_far(days: [Day], changes: [WaterChange]) -> Bool {
  (every change in changes {
    if 1 <= change.day <= days.size {
      identical(days[change.day - 1].water_change, some(change))
        and not days[change.day - 1].is_change_added
    }
  })
    and every at, day in days {
      day.water_change is none
        or day.is_change_added
        or any change in changes { change.day == at + 1 }
    }
}

// Each day has the added change that the offer calls for on its morning, or none.
spec fn follows_the_offer(days: [Day], request: Request, cap: Levels) -> Bool {
  opaque

  every at, day in days {
    (if day.is_change_added { day.water_change is not none })
      and request.should_add(days[..at], added_change(day), cap)
  }
}

spec fn Request.should_add(self, earlier: [Day], added: WaterChange?, cap: Levels) -> Bool {
  opaque

  if @offer is some(offered)
      and earlier.size + 1 >= offered.first_day
      and @is_free_after(earlier, offered.interval_days) {
    offered.calls_for(added, @morning_after(earlier, offered, cap), @setup_under(cap))
  } else {
    added is none
  }
}

spec fn Request.morning_after(self, days: [Day], offered: Offer, cap: Levels) -> Morning {
  now = levels_after(@tank.tested, days, days.size)
  Morning {
    day: days.size + 1,
    levels: now,
    yesterday: if days.last() is some(last) { last.before_dosing } else { @tank.tested },
    floor: offered.floors(now, @setup_under(cap)),
  }
}

// The listed changes are over, and every change so far is at least the interval before the next
// day.
spec fn Request.is_free_after(self, days: [Day], interval: Int) -> Bool {
  (every change in @water_changes { change.day <= days.size })
    and every at, day in days { day.water_change is none or days.size - at >= interval }
}

// After an added change, every level is back by the end of the interval's last day, if the schedule
// goes that far.
spec fn levels_come_back(days: [Day], request: Request) -> Bool {
  opaque

  if request.offer is some(offered) {
    every at, day in days {
      if day.is_change_added and 1 <= offered.interval_days <= days.size - at {
        is_back(day, days[at + offered.interval_days - 1], request.tank, offered.interval_days)
      }
    }
  }
}

// "Back" is to the morning's level or the target, whichever is lower. Each of the days from the
// first to the last is allowed three millionths for rounding.
spec fn is_back(first: Day, last: Day, tank: Tank, count: Int) -> Bool {
  every ion: Ion {
    last.end.get(ion) >= min(first.start.get(ion), tank.target.get(ion)) - 3e-6 * F64(count)
  }
}

// An ion that tested at its target is steady on every day, if the water changes all match it.
spec fn holds_steady(days: [Day], request: Request) -> Bool {
  every ion: Ion {
    if request.is_settled(ion) {
      every day in days { day.is_steady(request.tank, ion) }
    }
  }
}

// An offer needn't match it if all three ions are left alone, since none of that water is used.
spec fn Request.is_settled(self, ion: Ion) -> Bool {
  @leaves_alone(ion)
    and if @offer is some(offered) {
      offered.salt_mix.get(ion) == @tank.target.get(ion)
        or every other: Ion { @leaves_alone(other) }
    }
}

spec fn Request.leaves_alone(self, ion: Ion) -> Bool {
  @tank.tested.get(ion) == @tank.target.get(ion)
    and every change in @water_changes { change.matches(@tank.target, ion) }
}
