// Plans a reef tank's daily doses of calcium, alkalinity and magnesium.

pub module

must not panic

part schedule, terms/reef
part proofs/adding, proofs/dosing_back, proofs/hours, proofs/refusals, proofs/scheduling

import ./day { plan_day }
import ./levels
import ./limits { are_max_doses, check_covers_consumption, doses_match_milliliters, limit_covers }
import ./offer { Morning }
import ./problem
import ./setup { Setup }
import ./tank { are_levels, is_level, is_livable, max_level }
import ./terms/margin
import ./terms/ranges { is_dose, is_uncapped, is_up_to_unlimited }
import ./water

pub type Day = day.Day
pub type Ion = levels.Ion
pub type Levels = levels.Levels
pub type Limits = limits.Limits
pub type Milliliters = tank.Milliliters
pub type Offer = offer.Offer
pub type Problem = problem.Problem
pub type Tank = tank.Tank
pub type WaterChange = water.WaterChange

// The most that a level may move in a day.
pub const daily_cap: levels.Levels = Levels { calcium: 20.0, alkalinity: 1.0, magnesium: 50.0 }

// No level can move by more than its whole range, so this holds nothing back.
const no_cap = Levels { calcium: max_level, alkalinity: max_level, magnesium: max_level }

pub data Request {
  tank: Tank,
  water_changes: List<WaterChange> = [],
  // The schedule has at least this many days, even if the tank arrives sooner.
  min_days: Int = 1,
  // It stops here even if the tank hasn't, since a high level that nothing consumes never will.
  max_days: Int = 365,
  // The highest levels that the keeper is content with. If there are none, they're the targets.
  ceiling: Levels? = none,
  // Water that the plan may change, after the listed changes, for a level that's stuck too high.
  offer: Offer? = none,
  // The most milliliters of each additive in one day.
  limits: Limits = Limits {},
}

// Which call a plan came from, and the cap that it keeps to if it has one.
pub type Pace = capped(Levels) | uncapped

// Only this module can make or change a Plan, so nobody can pass off an uncapped one as capped.
pub type Plan {
  pub readonly tank: Tank,
  // A level has arrived when it's from its target up to this.
  pub readonly ceiling: Levels,
  pub readonly limits: Limits,
  pub readonly pace: Pace,
  pub readonly days: List<Day>,
}
  claim if @pace is :capped(cap) {
    (every ion: Ion { is_allowed(cap, ion) }) and every day in @days { day.keeps_within(cap) }
  }
  claim if @pace is :capped(cap) { is_safe_overnight(@days, cap) }
  claim if @pace is :capped(cap) { lose_no_time(@days, @setup_under(cap), none) }
  claim if @pace is :uncapped {
    every day in @days {
      day.loses_no_time(@tank, no_cap, @limits.as_doses(@tank), none)
        and day.leaves_nothing_low(@tank.target, @limits.as_doses(@tank))
    }
  }
  claim every day in @days { day.follows_the_rules(@tank) }
  claim every day in @days { are_levels(day.before_dosing) and are_levels(day.end) }
  claim every day in @days { day.adds_nothing_above(@ceiling) }
  claim every day in @days { day.doses_at_most(@limits.as_doses(@tank)) }
  claim @limits.are_valid() and @tank.is_valid()
  claim @limits.cover_consumption(@tank)
  claim is_chain(@tank.tested, @days)
  claim every ion: Ion {
    is_livable(@tank.target, ion) and @tank.allows_ceiling(@ceiling, ion)
  }

// Plans each day's doses until the water changes are over and the tank has arrived. For
// sensitive corals, pass a cap that's lower than daily_cap. A higher one is refused.
pub fn plan(request: Request, cap: Levels = daily_cap) -> Plan fails Problem {
  claim if succeeds { result.answers(request) }
  claim if succeeds {
    are_dosed_by_the_rules(result.days, request.setup_under(cap), none)
  }

  claim if succeeds { follows_the_offer(result.days, request, cap) }
  claim if succeeds { holds_steady(result.days, request) }
  claim if succeeds { result.pace is :capped(kept) and identical(kept, cap) }
  claim if succeeds {
    request.is_valid() and every ion: Ion { is_allowed(cap, ion) }
  }

  claim if fails problem {
    if problem is :bad_cap(ion) { not is_allowed(cap, ion) } else { request.deserves(problem) }
  }

  claim if fails :change_exceeds_cap(day, ion) { request.passes_cap_on(day, ion, cap) }
  claim if request.is_valid()
      and not request.limits.cover_consumption(request.tank)
      and every ion: Ion { is_allowed(cap, ion) } {
    fails :limit_too_low(_)
  }

  claim if request.is_realistic()
      and request.limits.cover_consumption(request.tank)
      and request.is_gentle(cap)
      and every ion: Ion { is_allowed(cap, ion) } {
    succeeds
  }

  for ion in Ion.all {
    if not 0.0 < cap.get(ion) <= daily_cap.get(ion) { fail :bad_cap(ion) }
  }

  days = schedule(request, cap)
  Plan {
    tank: request.tank,
    ceiling: request.ceiling_or_target(),
    limits: request.limits,
    pace: :capped(cap),
    days,
  }
}

// Plans as `plan` does but with no cap, for a keeper who is correcting a crash. Each low level is
// brought to its target in one day, or as fast as its limit allows, and a water change may be of
// any size. The plan's pace is :uncapped, even if it happens to stay under the cap.
pub restricted fn plan_uncapped(request: Request) -> Plan fails Problem {
  weakens "A level may swing by more than its daily cap, which can harm or kill corals."

  claim if succeeds { result.answers(request) and result.pace is :uncapped }
  claim if succeeds {
    are_dosed_by_the_rules(result.days, request.setup_under(no_cap), none)
  }

  claim if succeeds { follows_the_offer(result.days, request, no_cap) }
  claim if succeeds { holds_steady(result.days, request) }
  claim if succeeds { request.is_valid() }
  claim if fails problem {
    request.deserves(problem) and problem is not :change_exceeds_cap(_, _)
  }

  claim if request.is_valid() and not request.limits.cover_consumption(request.tank) {
    fails :limit_too_low(_)
  }

  claim if request.is_realistic() and request.limits.cover_consumption(request.tank) { succeeds }

  days = schedule(request, no_cap)
  Plan {
    tank: request.tank,
    ceiling: request.ceiling_or_target(),
    limits: request.limits,
    pace: :uncapped,
    days,
  }
}

// Returns how many days it takes until all three levels are first from their targets up to their
// ceilings, which is 0 if they already are. It's none if that's not within the request's max_days.
pub fn Plan.days_to_target(self) -> Int? {
  claim match result {
    some(n) => 0 <= n <= @days.size
      and have_arrived(@levels_after(n), @tank.target, @ceiling)
      and every earlier in 0..n {
        not have_arrived(@levels_after(earlier), @tank.target, @ceiling)
      }
    none => every n in 0..=@days.size { not have_arrived(@levels_after(n), @tank.target, @ceiling) }
  }

  if @tank.tested.is_in_range(@tank.target, @ceiling) { return 0 }
  1 + try @days.find_where(day => day.end.is_in_range(@tank.target, @ceiling))
}

// Returns the same for one ion, which may get there long before the others.
pub fn Plan.days_to_target_of(self, ion: Ion) -> Int? {
  spec low = @tank.target.get(ion)
  spec high = @ceiling.get(ion)
  claim match result {
    some(n) => 0 <= n <= @days.size
      and low <= @levels_after(n).get(ion) <= high
      and every earlier in 0..n { not low <= @levels_after(earlier).get(ion) <= high }
    none => every n in 0..=@days.size { not low <= @levels_after(n).get(ion) <= high }
  }

  if @tank.tested.has_in_range(ion, @tank.target, @ceiling) { return 0 }
  1 + try @days.find_where(day => day.end.has_in_range(ion, @tank.target, @ceiling))
}

// Returns whether all three levels are from their targets up to their ceilings after the last day,
// or in the test results if there are no days. A water change may have undone the first arrival.
pub fn Plan.ends_arrived(self) -> Bool {
  claim result == have_arrived(@levels_after(@days.size), @tank.target, @ceiling)

  last = @days.last()?.end else @tank.tested
  last.is_in_range(@tank.target, @ceiling)
}

// An ion that has got to its target stays there, on exactly what's consumed, for as long as no
// water change moves it. This covers the days after the first `from`, up to day `to`.
pub proof fn stays_at_target(planned: Plan, ion: Ion, from: Int, to: Int) {
  require 0 <= from <= to <= planned.days.size
  require planned.levels_after(from).get(ion) == planned.tank.target.get(ion)
  require every at in from..to { planned.days[at].leaves_alone(planned.tank.target, ion) }
  decreases to

  claim every at in from..to { planned.days[at].is_steady(planned.tank, ion) }

  if to > from { stays_at_target(planned, ion, from, to - 1) }
}

// In a plan from either call, every level is back within the interval after an added change. This
// isn't a claim on the calls, since every importer's release has to prove those again.
pub proof fn added_changes_leave_nothing_down(request: Request, cap: Levels) {
  claim if plan(request, cap) returns planned { levels_come_back(planned.days, request) } by {
    if plan(request, cap) returns planned {
      added_changes_are_dosed_back(request, cap, planned.days)
    }
  }

  claim if plan_uncapped(request) returns planned { levels_come_back(planned.days, request) } by {
    if plan_uncapped(request) returns planned {
      // The same lemma serves, since an uncapped plan is one under no_cap.
      added_changes_are_dosed_back(request, no_cap, planned.days)
    }
  }
}

// No day has more of an additive than its limit. One that the other claims excuse for getting its
// limit has no less, and an additive with no limit has no such excuse. The allowance for rounding
// is what would raise the level by a millionth.
pub proof fn limits_hold_in_milliliters(planned: Plan, at: Int, ion: Ion) {
  require 0 <= at < planned.days.size, planned.tank.is_realistic(ion)

  spec today = planned.days[at]
  spec poured = today.milliliters.get(ion)
  spec allowance = 1e-6 * (planned.tank.liters / planned.tank.strength.get(ion))
  claim if planned.limits.get(ion) is some(limit) { poured <= limit + allowance }
  claim if today.dose.get(ion)
      >= planned.limits.as_doses(planned.tank).get(ion) - margin.float_error {
    planned.limits.get(ion) is some(limit) and poured >= limit - allowance
  }

  prove today.follows_the_rules(planned.tank)
    and are_levels(today.before_dosing)
    and are_levels(today.end)
  prove today.doses_at_most(planned.limits.as_doses(planned.tank))
  doses_match_milliliters(planned.limits, planned.tank, ion, today.dose.get(ion))
}

// If each dose is spread evenly over its day, two moments that are up to 24 hours apart have levels
// within the cap of each other. `from` and `to` say how much of a day has gone, from 0 to 1.
pub proof fn any_24_hours_keep_the_cap(planned: Plan, at: Int, ion: Ion, from: F64, to: F64) {
  require 0 <= at < planned.days.size, 0.0 <= from <= 1.0, 0.0 <= to <= 1.0

  spec first = level_during(planned.days[at], ion, from)
  claim if planned.pace is :capped(cap) {
    (level_during(planned.days[at], ion, to) - first).abs() <= cap.get(ion) + 2e-6
  }

  claim if planned.pace is :capped(cap) and at + 1 < planned.days.size and to <= from {
    (level_during(planned.days[at + 1], ion, to) - first).abs() <= cap.get(ion) + 2e-6
  }

  if planned.pace is :capped(cap) {
    today = planned.days[at]
    one_day_is_within(today.before_dosing.get(ion), today.end.get(ion), from, to, cap.get(ion))
    if at + 1 < planned.days.size and to <= from {
      tomorrow = planned.days[at + 1]
      prove today.leads_safely_into(tomorrow, cap)
        and tomorrow.keeps_within(cap)
        and identical(tomorrow.start, today.end)
      two_days_are_within(
        today.before_dosing.get(ion),
        today.end.get(ion),
        tomorrow.before_dosing.get(ion),
        tomorrow.end.get(ion),
        from,
        to,
        cap.get(ion),
      )
    }
  }
}
