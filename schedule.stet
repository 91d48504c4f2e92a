// Checks a request, and plans its days one after another.

part of reef

// Plans until the listed changes are over and the tank has arrived, or else to max_days.
fn schedule(request: Request, cap: Levels) -> List<Day> fails Problem {
  proved require are_levels(cap)

  claim if succeeds {
    request.is_valid() and request.limits.cover_consumption(request.tank)
  }

  claim if succeeds {
    are_dosed_by_the_rules(result, request.setup_under(cap), none)
  }

  claim if succeeds { have_the_right_changes(result, request, cap) }
  claim if succeeds {
    is_long_enough(result, request) and is_no_longer_than_needed(result, request)
  }

  claim if succeeds { holds_steady(result, request) }
  claim if request.is_valid() and not request.limits.cover_consumption(request.tank) {
    fails :limit_too_low(_)
  }

  claim if fails problem { request.deserves(problem) }
  claim if fails :change_exceeds_cap(day, ion) {
    request.passes_cap_on(day, ion, cap)
      and not is_uncapped(cap.get(ion))
      and not request.is_gentle(cap)
  }

  (setup, listed) = request.check(cap)
  last_listed = request.water_changes.max_by(change => change.day)?.day else 0
  min_days = max(request.min_days, last_listed)

  // This starts at the last listed change, so that none is added until they're all over.
  var latest_change = last_listed
  var days = List<Day>(), now = request.tank.tested
  for done in 0..request.max_days {
    invariant days.size == done and identical(now, levels_after(request.tank.tested, days, done))
    invariant request.is_under_way(days, cap, listed.get(done + 1))

    // latest_change stands in for all of the earlier changes, so no morning has to look back.
    invariant request.has_latest_change(days, latest_change)

    if done >= min_days and now.is_in_range(request.tank.target, setup.ceiling) { break }
    added = request.change_to_add(days, latest_change, setup)
    spec before = latest_change
    if added is not none { latest_change = done + 1 }
    (change, next_change) = (added else listed.get(done + 1), listed.get(done + 2))
    proof change_fits_or_is_refused_fairly(request, cap, days, listed.get(done + 1), added)
    today = plan_day(setup, done + 1, now, change, next_change, is_change_added: added is not none)
    proof day_extends_the_schedule(request, cap, days, today, next_change, before)
    now = today.end
    days.push(today)
  }

  days
}

// Refuses a request for its first mistake. Otherwise it returns what's fixed for the whole plan,
// and the listed changes by day.
inline fn Request.check(self, cap: Levels) -> (Setup, Map<Int, WaterChange>) fails Problem {
  proved require are_levels(cap)

  claim succeeds == (@is_valid() and @limits.cover_consumption(@tank))
  claim if succeeds {
    identical(result.0, @setup_under(cap)) and result.0.is_valid()
  }

  claim if succeeds {
    every day: Int { @lists_on(day, result.1.get(day)) }
  }

  claim if fails problem {
    @deserves(problem) and problem is not :change_exceeds_cap(_, _)
  }

  claim if fails and @is_valid() { fails :limit_too_low(_) }

  @tank.check()
  ceiling = @ceiling_or_target()
  @tank.check_ceiling(ceiling)
  @limits.check()
  max_dose = @limits.max_dose(@tank)
  if not 0 <= @min_days <= @max_days { fail :bad_day_limits }
  listed = water.by_day(@water_changes, @tank.liters, @max_days)
  if @offer is some(offered) { offered.check(@tank.liters) }
  check_covers_consumption(max_dose, @tank)
  (Setup { tank: @tank, ceiling, cap, max_dose }, listed)
}

fn Request.ceiling_or_target(self) -> Levels { @ceiling else @tank.target }

// Returns the change that the plan adds on the morning after these days, if it adds one.
// latest_change is the day of the latest change of either kind, or 0 if there's none.
inline fn Request.change_to_add(
  self,
  days: [Day],
  latest_change: Int,
  setup: Setup,
) -> WaterChange? {
  proved require @is_valid(), setup.is_valid(), identical(setup, @setup_under(setup.cap))
  proved require latest_change >= 0, @has_latest_change(days, latest_change)
  proved require if days.last() is some(last) {
    are_levels(last.before_dosing) and are_levels(last.end)
  }

  claim @should_add(days, result, setup.cap)

  offered = try @offer
  today = days.size + 1
  if today < offered.first_day { return none }
  if latest_change > 0 and today - latest_change < offered.interval_days { return none }
  (now, yesterday) = if days.last() is some(last) {
    (last.end, last.before_dosing)
  } else {
    (@tank.tested, @tank.tested)
  }

  floor = offered.floor_for(now, setup)
  morning = Morning { day: today, levels: now, yesterday, floor }
  offered.change_for(morning, setup)
}
