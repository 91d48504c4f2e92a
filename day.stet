// Works out one day of a schedule.

import ./levels { Ion, Levels }
import ./problem { Problem }
import ./tank { Milliliters, Tank, are_levels, is_level }

// Floats round, so ten steps of 0.1 fall just short of 1. A level that's this close to its target
// has arrived, or the plan would spend a further day on the rounding error.
const rounding = 1e-7

pub data Day {
  // The first day is 1.
  number: Int,
  start: Levels,
  // How far the day's additives would raise each level, if nothing were consumed.
  dose: Levels,
  // The same dose, as the amounts to pour.
  milliliters: Milliliters,
  // The levels after the dose and the day's consumption.
  end: Levels,
}

pub fn plan_day(tank: Tank, cap: Levels, number: Int, start: Levels) -> Day fails Problem {
  proved require tank.is_valid() and are_levels(cap) and are_levels(start)

  claim if succeeds { result.number == number and identical(result.start, start) }
  claim if succeeds { are_levels(result.end) }
  claim if succeeds { result.keeps_within(cap) }
  claim if succeeds { result.follows_the_rules(tank) }

  (target, used) = (tank.target, tank.consumption)
  calcium = move_toward(target.calcium, start.calcium, used.calcium, cap.calcium)
  alkalinity = move_toward(target.alkalinity, start.alkalinity, used.alkalinity, cap.alkalinity)
  magnesium = move_toward(target.magnesium, start.magnesium, used.magnesium, cap.magnesium)

  dose = Levels { calcium: calcium.dose, alkalinity: alkalinity.dose, magnesium: magnesium.dose }
  end = Levels { calcium: calcium.end, alkalinity: alkalinity.end, magnesium: magnesium.end }
  Day { number, start, dose, milliliters: tank.milliliters_for(dose), end }
}

// One ion's part of a day.
data Move { dose: F64, end: F64 }

fn move_toward(target: F64, start: F64, consumption: F64, cap: F64) -> Move {
  proved require is_level(target), is_level(start), is_level(consumption), is_level(cap)

  claim result.dose >= 0.0
  claim is_within(start, result.end, cap)
  claim is_between(result.end, start, target)
  claim (start + result.dose - consumption - result.end).abs() <= 1e-6
  claim if start == target { result.dose == consumption }

  // Nothing takes an ion out of the water but the corals, so that's as fast as a level can fall.
  gap = target - start
  step = max(min(gap, cap), -min(cap, consumption))
  has_arrived = (gap - step).abs() <= rounding
  Move { dose: consumption + step, end: if has_arrived { target } else { start + step } }
}

// The rules for a day, which the claims are written in. Where one isn't exact, it allows a
// millionth of a ppm or a dKH for rounding.

pub spec fn Day.keeps_within(self, cap: Levels) -> Bool {
  every ion: Ion { is_within(@start.get(ion), @end.get(ion), cap.get(ion)) }
}

spec fn is_within(a: F64, b: F64, limit: F64) -> Bool { (a - b).abs() <= limit + 1e-6 }

// These hold whatever the cap is.
pub spec fn Day.follows_the_rules(self, tank: Tank) -> Bool {
  @has_no_negative_dose()
    and @adds_up(tank)
    and @never_passes(tank.target)
    and @holds_at_target(tank)
}

pub spec fn Day.has_no_negative_dose(self) -> Bool {
  every ion: Ion { @dose.get(ion) >= 0.0 and @milliliters.get(ion) >= 0.0 }
}

// The milliliters give the dose, and the dose less the consumption gives the predicted level.
pub spec fn Day.adds_up(self, tank: Tank) -> Bool {
  every ion: Ion {
    @milliliters.get(ion) == @dose.get(ion) * tank.liters / tank.strength.get(ion)
      and (@start.get(ion) + @dose.get(ion) - tank.consumption.get(ion) - @end.get(ion)).abs()
        <= 1e-6
  }
}

pub spec fn Day.never_passes(self, target: Levels) -> Bool {
  every ion: Ion { is_between(@end.get(ion), @start.get(ion), target.get(ion)) }
}

spec fn is_between(level: F64, a: F64, b: F64) -> Bool { a <= level <= b or b <= level <= a }

pub spec fn Day.holds_at_target(self, tank: Tank) -> Bool {
  every ion: Ion {
    if @start.get(ion) == tank.target.get(ion) { @dose.get(ion) == tank.consumption.get(ion) }
  }
}
