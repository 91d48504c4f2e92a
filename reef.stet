// Plans a reef tank's daily doses of calcium, alkalinity and magnesium.

pub module

must not panic

import ./day { plan_day }
import ./levels
import ./problem
import ./tank { are_levels, max_level }
import ./water

pub type Day = day.Day
pub type Ion = levels.Ion
pub type Levels = levels.Levels
pub type Milliliters = tank.Milliliters
pub type Problem = problem.Problem
pub type Tank = tank.Tank
pub type WaterChange = water.WaterChange

// The most that a level may move in a day.
pub const daily_cap: levels.Levels = Levels { calcium: 20.0, alkalinity: 1.0, magnesium: 50.0 }

// No level can move by more than its whole range, so this holds nothing back.
const no_cap = Levels { calcium: max_level, alkalinity: max_level, magnesium: max_level }

pub data Request {
  tank: Tank,
  water_changes: List<WaterChange> = [],
  // The schedule has at least this many days, even if the tank gets to its targets sooner.
  min_days: Int = 1,
  // It stops here even if the tank hasn't, since a high level that nothing consumes never will.
  max_days: Int = 365,
}

// Which call a plan came from, and the cap that it keeps to if it has one.
pub type Pace = capped(Levels) | uncapped

// Only this module can make or change a Plan, so nobody can pass off an uncapped one as capped.
pub type Plan { pub readonly tank: Tank, pub readonly pace: Pace, pub readonly days: List<Day> }
  claim if @pace is :capped(cap) {
    (every ion: Ion { is_allowed(cap, ion) }) and every day in @days { day.keeps_within(cap) }
  }
  claim every day in @days {
    day.loses_no_time(@tank.target, if @pace is :capped(cap) { cap } else { no_cap })
  }
  claim every day in @days { day.follows_the_rules(@tank) }
  claim is_chain(@tank.tested, @days)

// Plans each day's doses until the water changes are over and the tank is at its targets. For
// sensitive corals, pass a cap that's lower than daily_cap. A higher one is refused.
pub fn plan(request: Request, cap: Levels = daily_cap) -> Plan fails Problem {
  claim if succeeds { result.answers(request) }
  claim if succeeds { holds_steady(result.days, request) }
  claim if succeeds { result.pace is :capped(kept) and identical(kept, cap) }
  claim if succeeds {
    request.is_valid() and every ion: Ion { is_allowed(cap, ion) }
  }

  claim if fails problem {
    if problem is :bad_cap(ion) { not is_allowed(cap, ion) } else { request.deserves(problem) }
  }

  claim if fails :change_exceeds_cap(day, ion) { request.passes_cap_on(day, ion, cap) }
  claim if request.is_realistic()
      and request.is_gentle(cap)
      and every ion: Ion { is_allowed(cap, ion) } {
    succeeds
  }

  for ion in Ion.all {
    if not 0.0 < cap.get(ion) <= daily_cap.get(ion) { fail :bad_cap(ion) }
  }

  Plan { tank: request.tank, pace: :capped(cap), days: schedule(request, cap) }
}

// Plans as `plan` does but with no cap, for a keeper who is correcting a crash. Each low level is
// brought to its target in one day, and a water change may be of any size. The plan's pace is
// :uncapped, even if it happens to stay under the cap.
pub restricted fn plan_uncapped(request: Request) -> Plan fails Problem {
  weakens "A level may swing by more than its daily cap, which can harm or kill corals."

  claim if succeeds { result.answers(request) and result.pace is :uncapped }
  claim if succeeds { holds_steady(result.days, request) }
  claim if succeeds { request.is_valid() }
  claim if fails problem {
    request.deserves(problem) and problem is not :change_exceeds_cap(_, _)
  }

  claim if request.is_realistic() { succeeds }

  Plan { tank: request.tank, pace: :uncapped, days: schedule(request, no_cap) }
}

// Returns how many days it takes until all three levels are first at their targets, which is 0 if
// they already are. It's none if they don't get there within the request's max_days.
pub fn Plan.days_to_target(self) -> Int? {
  claim match result {
    some(n) => 0 <= n <= @days.size
      and @levels_after(n) == @tank.target
      and every earlier in 0..n { @levels_after(earlier) != @tank.target }
    none => every n in 0..=@days.size { @levels_after(n) != @tank.target }
  }

  if @tank.tested == @tank.target { return 0 }
  1 + try @days.find_where(day => day.end == @tank.target)
}

// Returns the same for one ion, which may get there long before the others.
pub fn Plan.days_to_target_of(self, ion: Ion) -> Int? {
  spec goal = @tank.target.get(ion)
  claim match result {
    some(n) => 0 <= n <= @days.size
      and @levels_after(n).get(ion) == goal
      and every earlier in 0..n { @levels_after(earlier).get(ion) != goal }
    none => every n in 0..=@days.size { @levels_after(n).get(ion) != goal }
  }

  target = @tank.target.get(ion)
  if @tank.tested.get(ion) == target { return 0 }
  1 + try @days.find_where(day => day.end.get(ion) == target)
}

fn schedule(request: Request, cap: Levels) -> List<Day> fails Problem {
  proved require are_levels(cap)

  claim if succeeds {
    every day in result { day.keeps_within(cap) }
  }

  claim if succeeds {
    every day in result { day.follows_the_rules(request.tank) }
  }

  claim if succeeds {
    every day in result { day.loses_no_time(request.tank.target, cap) }
  }

  claim if succeeds { is_chain(request.tank.tested, result) }
  claim if succeeds { is_long_enough(result, request) }
  claim if succeeds { is_no_longer_than_needed(result, request) }
  claim if succeeds { has_just_these_changes(result, request.water_changes) }
  claim if succeeds { holds_steady(result, request) }
  claim if succeeds { request.is_valid() }
  claim if fails problem { request.deserves(problem) }
  claim if fails :change_exceeds_cap(day, ion) { request.passes_cap_on(day, ion, cap) }
  claim if fails :change_exceeds_cap(_, ion) { cap.get(ion) < 1e6 }
  claim if fails :change_exceeds_cap(_, _) { not request.is_gentle(cap) }

  request.tank.check()
  if not 0 <= request.min_days <= request.max_days { fail :bad_day_limits }
  changes = water.by_day(request.water_changes, request.tank.liters, request.max_days)
  last_change = request.water_changes.map(change => change.day).max() else 0
  min_days = max(request.min_days, last_change)

  var days = List<Day>(), now = request.tank.tested
  for done in 0..request.max_days {
    invariant days.size == done and are_levels(now)
    invariant identical(now, levels_after(request.tank.tested, days, done))
    invariant every at, day in days { identical(day.water_change, changes.get(at + 1)) }
    invariant holds_steady(days, request)
    invariant every ion: Ion { request.spans(ion, now.get(ion)) }

    if done >= min_days and now == request.tank.target { break }
    proof refusal_is_fair(request, cap, days, changes.get(done + 1))
    proof gentle_change_fits(request, cap, now, changes.get(done + 1))
    today = plan_day(request.tank, cap, done + 1, now, changes.get(done + 1))
    now = today.end
    days.push(today)
  }

  days
}

// An ion that has got to its target stays there, on exactly what's consumed, for as long as no
// water change moves it. This covers the days after the first `from`, up to day `to`.
pub proof fn stays_at_target(planned: Plan, ion: Ion, from: Int, to: Int) {
  require 0 <= from <= to <= planned.days.size
  require planned.levels_after(from).get(ion) == planned.tank.target.get(ion)
  require every at in from..to { planned.days[at].leaves_alone(planned.tank.target, ion) }
  decreases to

  claim every at in from..to { planned.days[at].is_steady(planned.tank, ion) }

  if to > from { stays_at_target(planned, ion, from, to - 1) }
}

// The days that are planned so far are the ones that passes_cap_on asks for.
proof fn refusal_is_fair(request: Request, cap: Levels, days: List<Day>, next: WaterChange?) {
  require request.begins_with(days, cap)
  require if next is some(change) {
    change.day == days.size + 1
      and any listed in request.water_changes { identical(listed, change) }
  }

  spec morning = levels_after(request.tank.tested, days, days.size)
  claim every ion: Ion {
    if next is some(change) and change.swing(morning, request.tank.liters, ion) > cap.get(ion) {
      request.passes_cap_on(days.size + 1, ion, cap)
    }
  } by {
    prove request.passes_cap_after(days, days.size + 1, ion, cap)
  }
}

proof fn gentle_change_fits(request: Request, cap: Levels, now: Levels, next: WaterChange?) {
  require request.is_valid(), are_levels(now), every ion: Ion { request.spans(ion, now.get(ion)) }
  require if next is some(change) {
    any listed in request.water_changes { identical(listed, change) }
  }

  claim every ion: Ion {
    if request.is_gentle(cap) and next is some(change) {
      change.swing(now, request.tank.liters, ion) <= cap.get(ion)
    }
  }

  spec liters = request.tank.liters
  if request.is_gentle(cap) and next is some(change) {
    prove every ion: Ion { change.swing(now, liters, ion) <= cap.get(ion) } by {
      water.nearer_water_swings_less(change, liters, now, request.tank.tested, ion)
      water.nearer_water_swings_less(change, liters, now, request.tank.target, ion)
      prove every other in request.water_changes {
        if levels.is_between(now.get(ion), change.salt_mix.get(ion), other.salt_mix.get(ion)) {
          change.swing(now, liters, ion) <= cap.get(ion)
        }
      } by {
        water.nearer_water_swings_less(change, liters, now, other.salt_mix, ion)
      }
    }
  }
}

// The terms that the claims are written in.

pub spec fn Plan.levels_after(self, count: Int) -> Levels {
  levels_after(@tank.tested, @days, count)
}

spec fn levels_after(tested: Levels, days: [Day], count: Int) -> Levels {
  if 1 <= count <= days.size { days[count - 1].end } else { tested }
}

// The days are numbered from 1, and each starts where the one before it ended.
spec fn is_chain(tested: Levels, days: [Day]) -> Bool {
  every at, day in days {
    day.number == at + 1 and identical(day.start, levels_after(tested, days, at))
  }
}

// The numbers are written out, so that a slip in daily_cap can't change the claims too.
spec fn is_allowed(cap: Levels, ion: Ion) -> Bool {
  match ion {
    :calcium => 0.0 < cap.calcium <= 20.0
    :alkalinity => 0.0 < cap.alkalinity <= 1.0
    :magnesium => 0.0 < cap.magnesium <= 50.0
  }
}

spec fn Request.is_valid(self) -> Bool {
  @tank.is_valid()
    and 0 <= @min_days <= @max_days
    and water.are_valid(@water_changes, @tank.liters, @max_days)
}

// What this refusal says about the request is true.
spec fn Request.deserves(self, problem: Problem) -> Bool {
  match problem {
    :bad_day_limits => not 0 <= @min_days <= @max_days
    :dose_overflows(ion) => @is_valid() and not @tank.is_realistic(ion)
    :change_exceeds_cap(_, _) => @is_valid()
    else => @tank.has_mistake(problem)
      or water.have_mistake(@water_changes, @tank.liters, @max_days, problem)
  }
}

// If the days before this one are planned by the rules, its water change then passes the cap.
spec fn Request.passes_cap_on(self, day: Int, ion: Ion, cap: Levels) -> Bool {
  opaque

  any earlier: List<Day> { @passes_cap_after(earlier, day, ion, cap) }
}

spec fn Request.passes_cap_after(self, earlier: [Day], day: Int, ion: Ion, cap: Levels) -> Bool {
  morning = levels_after(@tank.tested, earlier, earlier.size)
  day == earlier.size + 1 and @begins_with(earlier, cap) and any change in @water_changes {
    change.day == day and change.swing(morning, @tank.liters, ion) > cap.get(ion)
  }
}

spec fn Request.begins_with(self, days: [Day], cap: Levels) -> Bool {
  opaque

  is_chain(@tank.tested, days)
    and (every day in days {
      day.keeps_within(cap)
        and day.loses_no_time(@tank.target, cap)
        and day.follows_the_rules(@tank)
    })
    and has_changes_so_far(days, @water_changes)
}

spec fn Request.is_realistic(self) -> Bool {
  @is_valid() and every ion: Ion { @tank.is_realistic(ion) }
}

// Each water change would keep to the cap in any water that the request names: the tank as it was
// tested, the tank at its targets, or a salt mix.
spec fn Request.is_gentle(self, cap: Levels) -> Bool {
  every change in @water_changes {
    every ion: Ion {
      change.swing(@tank.tested, @tank.liters, ion) <= cap.get(ion)
        and change.swing(@tank.target, @tank.liters, ion) <= cap.get(ion)
        and every other in @water_changes {
          change.swing(other.salt_mix, @tank.liters, ion) <= cap.get(ion)
        }
    }
  }
}

// This level is no lower than the lowest of those waters, and no higher than the highest.
spec fn Request.spans(self, ion: Ion, level: F64) -> Bool {
  (@tank.tested.get(ion) <= level
      or @tank.target.get(ion) <= level
      or any change in @water_changes { change.salt_mix.get(ion) <= level })
    and (@tank.tested.get(ion) >= level
      or @tank.target.get(ion) >= level
      or any change in @water_changes { change.salt_mix.get(ion) >= level })
}

spec fn Plan.answers(self, request: Request) -> Bool {
  identical(@tank, request.tank)
    and is_long_enough(@days, request)
    and is_no_longer_than_needed(@days, request)
    and has_just_these_changes(@days, request.water_changes)
}

spec fn is_long_enough(days: [Day], request: Request) -> Bool {
  request.min_days <= days.size <= request.max_days
    and (days.size == request.max_days
      or levels_after(request.tank.tested, days, days.size) == request.tank.target)
}

// Each day is there for a reason: it's within min_days, a water change is still to come, or the
// tank isn't at its targets that morning.
spec fn is_no_longer_than_needed(days: [Day], request: Request) -> Bool {
  every day in days {
    day.number <= request.min_days
      or (any change in request.water_changes { change.day >= day.number })
      or day.start != request.tank.target
  }
}

spec fn has_just_these_changes(days: [Day], changes: [WaterChange]) -> Bool {
  (every change in changes { 1 <= change.day <= days.size }) and has_changes_so_far(days, changes)
}

// These days have the changes that fall on them, and no others.
spec fn has_changes_so_far(days: [Day], changes: [WaterChange]) -> Bool {
  (every change in changes {
    if 1 <= change.day <= days.size { identical(days[change.day - 1].water_change, some(change)) }
  })
    and every at, day in days {
      day.water_change is none or any change in changes { change.day == at + 1 }
    }
}

// An ion that tested at its target is steady on every day, if the water changes all match it.
spec fn holds_steady(days: [Day], request: Request) -> Bool {
  every ion: Ion {
    if request.is_settled(ion) {
      every day in days { day.is_steady(request.tank, ion) }
    }
  }
}

spec fn Request.is_settled(self, ion: Ion) -> Bool {
  @tank.tested.get(ion) == @tank.target.get(ion)
    and every change in @water_changes { change.matches(@tank.target, ion) }
}
