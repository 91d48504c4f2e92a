// Works out one day of a schedule.

part terms/day, proofs/holding_back, proofs/limiting, proofs/moving

import ./levels { Ion, Levels, is_between }
import ./limits {
  Limits, are_max_doses, doses_match_milliliters, limit_covers, no_limits, unlimited,
}
import ./problem { Problem }
import ./rounding { is_about_at_most, rounding }
import ./setup { Setup }
import ./tank { Milliliters, Tank, are_levels, is_level }
import ./terms/margin
import ./terms/ranges { is_dose, is_uncapped, is_up_to_unlimited, largest_dose }
import ./water { WaterChange, mix }

pub data Day {
  // The first day is 1.
  number: Int,
  start: Levels,
  water_change: WaterChange?,
  // The plan added that change from the request's offer. It's false for a listed change, or none.
  is_change_added: Bool = false,
  // The levels after the water change, or the same as start if there's none.
  before_dosing: Levels,
  // How far the day's additives would raise each level, if nothing were consumed.
  dose: Levels,
  // The same dose, as the amounts to pour.
  milliliters: Milliliters,
  // The levels after the dose and the day's consumption.
  end: Levels,
}

// Plans a day so that it leaves room under the cap for next_change, which is the next morning's.
pub fn plan_day(
  setup: Setup,
  number: Int,
  start: Levels,
  water_change: WaterChange?,
  next_change: WaterChange? = none,
  is_change_added: Bool = false,
) -> Day fails Problem {
  spec tank = setup.tank
  spec cap = setup.cap

  proved require setup.is_valid() and are_levels(start)
  proved require if water_change is some(change) { change.fits(tank.liters) }
  proved require if next_change is some(change) { change.fits(tank.liters) }

  claim if succeeds { result.number == number and identical(result.start, start) }
  claim if succeeds { identical(result.water_change, water_change) }
  claim if succeeds { result.is_change_added == is_change_added }
  claim if succeeds { result.is_dosed_under(setup) }
  claim if succeeds { result.has_room_for_its_change(tank, cap) }
  claim if succeeds { result.leaves_room_for(next_change, tank, cap) }
  claim if succeeds { result.loses_no_time(tank, cap, setup.max_dose, next_change) }
  claim succeeds or fails :dose_overflows(_) or fails :change_exceeds_cap(_, _)
  claim if fails :dose_overflows(ion) { tank.is_too_weak(ion) }
  claim if fails :change_exceeds_cap(_, ion) { not is_uncapped(cap.get(ion)) }
  claim if fails :change_exceeds_cap(day, ion) {
    day == number
      and water_change is some(change)
      and change.swing(start, tank.liters, ion) > cap.get(ion)
      and (change.level_after(start, tank.liters, ion) - start.get(ion)).abs()
        > cap.get(ion) + margin.added_change
  }

  before_dosing = if water_change is some(change) {
    blend_within(setup.cap, number, change, start, setup.tank.liters)
  } else {
    start
  }

  calcium = move_ion(setup, :calcium, start, before_dosing, next_change)
  alkalinity = move_ion(setup, :alkalinity, start, before_dosing, next_change)
  magnesium = move_ion(setup, :magnesium, start, before_dosing, next_change)

  dose = Levels { calcium: calcium.dose, alkalinity: alkalinity.dose, magnesium: magnesium.dose }
  end = Levels { calcium: calcium.end, alkalinity: alkalinity.end, magnesium: magnesium.end }
  milliliters = setup.tank.milliliters_for(dose)
  Day { number, start, water_change, is_change_added, before_dosing, dose, milliliters, end }
}

// Returns the levels just after a water change, unless it passes the cap by itself.
fn blend_within(
  cap: Levels,
  number: Int,
  change: WaterChange,
  start: Levels,
  tank_liters: F64,
) -> Levels fails Problem {
  proved require 0.0 < tank_liters <= F64.max_value(), change.fits(tank_liters)
  proved require are_levels(cap), are_levels(start)

  claim if succeeds {
    are_levels(result)
      and change.blends(start, tank_liters, result)
      and change.blends_exactly(start, result)
      and every ion: Ion { is_within_cap(start.get(ion), result.get(ion), cap.get(ion)) }
  }

  claim if succeeds {
    every ion: Ion {
      (result.get(ion) - change.level_after(start, tank_liters, ion)).abs() <= margin.float_error
    }
  }

  claim if fails problem {
    problem is :change_exceeds_cap(day, ion)
      and day == number
      and not is_uncapped(cap.get(ion))
      and change.swing(start, tank_liters, ion) > cap.get(ion)
      and (change.level_after(start, tank_liters, ion) - start.get(ion)).abs()
        > cap.get(ion) + margin.added_change
  }

  // No dose can undo a rise, and one that made up for a fall would be a second swing.
  blended = change.blend(start, tank_liters)
  for ion in Ion.all {
    proof refusal_is_not_for_rounding(
      start.get(ion),
      blended.get(ion),
      change.swing(start, tank_liters, ion),
      cap.get(ion),
    )
    if not is_within_cap(start.get(ion), blended.get(ion), cap.get(ion)) {
      fail :change_exceeds_cap(number, ion)
    }
  }

  blended
}

fn is_within_cap(start: F64, level: F64, cap: F64) -> Bool {
  (level - start).abs() <= cap + rounding
}

// One ion's part of a Setup.
data IonSetup { target: F64, ceiling: F64, consumption: F64, cap: F64, max_dose: F64 }

// One ion's part of a day.
data Move { dose: F64, end: F64 }

// One ion's part of a water change: its level in the new water, and that water's share of the tank.
data Inflow { level: F64, share: F64 }

inline fn move_ion(
  setup: Setup,
  ion: Ion,
  start: Levels,
  before_dosing: Levels,
  next_change: WaterChange?,
) -> Move {
  move_toward(
    setup_of(setup, ion),
    start: start.get(ion),
    level: before_dosing.get(ion),
    next: next_change.map(change => Inflow {
      level: change.salt_mix.get(ion),
      share: change.liters / setup.tank.liters,
    }),
  )
}

inline fn setup_of(setup: Setup, ion: Ion) -> IonSetup {
  IonSetup {
    target: setup.tank.target.get(ion),
    ceiling: setup.ceiling.get(ion),
    consumption: setup.tank.consumption.get(ion),
    cap: setup.cap.get(ion),
    max_dose: setup.max_dose.get(ion),
  }
}

// Moves one ion from its level before dosing, as far toward its target as the day allows.
fn move_toward(setup: IonSetup, start: F64, level: F64, next: Inflow?) -> Move {
  proved require setup.is_valid(), is_level(start), is_level(level)
  proved require (level - start).abs() <= setup.cap + rounding
  proved require if next is some(inflow) { inflow.is_valid() }

  claim is_dose(result.dose) and limit_covers(setup.max_dose, result.dose)
  claim span_is_within_cap(start, level, result.end, setup.cap)
  claim result.end == setup.target
    or (result.end > setup.target and result.dose == 0.0)
    or uses_up(start, level, result.end, setup.target, setup.cap)
    or is_limited(result.end, setup.target, result.dose, setup.max_dose)
    or (not is_uncapped(setup.cap)
      and next is some(inflow)
      and must_hold_back(level, result.end, setup.target, inflow.level, inflow.share, setup.cap))
  claim if next is some(inflow) {
    leaves_room(level, result.end, mix(result.end, inflow.level, inflow.share), setup.cap)
  }

  claim if is_uncapped(setup.cap) {
    result.end >= setup.target or is_limited(result.end, setup.target, result.dose, setup.max_dose)
  }

  claim is_between(result.end, level, setup.target)
  claim (level + result.dose - setup.consumption - result.end).abs() <= 1e-6
  claim if level == setup.target { result.dose == setup.consumption }

  IonSetup { target, ceiling, consumption, cap, max_dose } = setup
  full_step = step_toward(target, start, level, consumption, cap)

  // The limit comes first, so that a change that fits after the limited step holds nothing back.
  limited = limit_step(full_step, consumption, max_dose)
  step = if next is some(inflow) { hold_back(limited, level, inflow, cap) } else { limited }
  end = end_of_step(step, level, target, ceiling)
  proof dose_is_in_range(setup, limited, step)
  proof dose_gives_the_step(level, end, step, consumption)
  proof shorter_step_keeps_within(start, level, end, full_step, step, cap)
  proof full_step_loses_no_time(start, level, end, target, full_step, consumption, cap)
  proof if is_uncapped(cap) {
    uncapped_step_leaves_nothing_low(setup, level, end, full_step, step)
  }

  proof if next is some(inflow) {
    held_step_leaves_room(level, end, step, inflow, cap)
    held_step_loses_no_time(level, end, target, limited, step, inflow, cap)
  }

  Move { dose: consumption + step, end }
}

// Returns how far the level can move toward its target under this day's own cap.
fn step_toward(target: F64, start: F64, level: F64, consumption: F64, cap: F64) -> F64 {
  proved require is_level(target),
    is_level(start),
    is_level(level),
    is_level(consumption),
    is_level(cap)
  proved require (level - start).abs() <= cap + rounding

  claim is_between(result, 0.0, target - level) and result >= -consumption
  claim result.abs() <= cap
  claim (level - start + result).abs() <= cap + margin.accepted_change
  claim is_full_step(result, start, level, target, consumption, cap)
  claim if is_uncapped(cap) { target - level - result <= margin.float_error }

  // What a water change has moved comes out of the cap in that direction.
  shift = level - start
  max_rise = max(cap - max(shift, 0.0), 0.0)
  max_fall = max(cap + min(shift, 0.0), 0.0)

  // With no dose at all, a level falls only by what's consumed.
  max(min(target - level, max_rise), -min(max_fall, consumption))
}

// Shortens a rise that would take more than max_dose, as far as holding the level still.
fn limit_step(step: F64, consumption: F64, max_dose: F64) -> F64 {
  proved require step.abs() <= 1e6, is_level(consumption), is_up_to_unlimited(max_dose)

  claim is_between(result, 0.0, step)
  claim identical(result, step)
    or (step >= 0.0 and consumption + result >= max_dose - margin.float_error)
  claim if step < 0.0 { identical(result, step) }
  claim if result > 0.0 { consumption + result <= max_dose + margin.float_error }

  // Most additives have no limit, and that test needn't wait for the step to be worked out.
  if max_dose == unlimited or is_about_at_most(consumption + step, max_dose) { return step }
  min(step, max(max_dose - consumption, 0.0))
}

// Returns where a step toward the target ends, which is at the target or the ceiling if only
// rounding is left to get there.
fn end_of_step(step: F64, level: F64, target: F64, ceiling: F64) -> F64 {
  proved require is_level(level), is_level(target), is_between(step, 0.0, target - level)
  proved require target <= ceiling <= 1e6

  claim is_between(result, level, target)
  claim (result - level - step).abs() <= margin.ignored_at_most
  claim if (target - level - step).abs() <= rounding { result == target }
  claim if step > 0.0 { result - level - step >= -margin.one_operation }
  claim if step < 0.0 { result - level - step <= margin.one_operation }

  if (target - level - step).abs() <= rounding { return target }
  if level - ceiling + step <= rounding { min(level + step, ceiling) } else { level + step }
}

// Shortens a day's step from this level, if the next morning's water change would go the same way
// and the two together would pass the cap.
fn hold_back(step: F64, level: F64, next: Inflow, cap: F64) -> F64 {
  proved require is_level(level), is_level(cap), step.abs() <= cap, next.is_valid()

  claim is_between(result, 0.0, step)
  claim next.has_room_after(level, result, cap)
  claim identical(result, step) or next.cuts_short(level, step, result, cap)

  // The change would move a level that was held still by `pull`. It also drains its share of the
  // step, so only the rest of the step adds to that.
  pull = (next.level - level) * next.share
  kept = 1.0 - next.share
  is_same_way = (step > 0.0 and pull > 0.0) or (step < 0.0 and pull < 0.0)
  if not is_same_way or (pull + step * kept).abs() <= cap + rounding { return step }

  // If holding still isn't enough, the change is refused when its day is planned.
  room = cap - pull.abs()
  if room <= 0.0 { return 0.0 }
  if step > 0.0 { room / kept } else { -room / kept }
}
