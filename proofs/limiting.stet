// The lemmas that show when a limit cuts a day's dose.

part of day

// Limits change nothing about a day that keeps to them anyway. This leaves out the day before a
// listed change, where a tie with the dose that's held back may differ by rounding.
pub proof fn unreached_limits_change_nothing(
  setup: Setup,
  limits: Limits,
  number: Int,
  start: Levels,
  change: WaterChange?,
  is_added: Bool,
) {
  require setup.is_valid(), limits.are_valid(), are_levels(start)
  require identical(setup.max_dose, limits.as_doses(setup.tank))
  require every ion: Ion { setup.tank.is_realistic(ion) }
  require if change is some(made) { made.fits(setup.tank.liters) }

  claim if plan_day(without_limits(setup), number, start, change, none, is_added) returns free
      and every ion: Ion {
        if limits.get(ion) is some(limit) { free.milliliters.get(ion) <= limit }
      } {
    identical(plan_day(setup, number, start, change, none, is_added), free)
  } by {
    if plan_day(without_limits(setup), number, start, change, none, is_added) returns free {
      level = free.before_dosing
      change_is_within_cap(free, setup.tank, setup.cap)
      moves_are_not_cut(setup, limits, start, level)
      prove every ion: Ion {
        identical(free.dose.get(ion), move_ion(without_limits(setup), ion, start, level, none).dose)
      } by {
        cases ion
      }

      prove every ion: Ion {
        if (if limits.get(ion) is some(limit) { free.milliliters.get(ion) <= limit }) {
          identical(
            move_ion(setup, ion, start, level, none),
            move_ion(without_limits(setup), ion, start, level, none),
          )
        }
      }
    }
  }
}

proof fn change_is_within_cap(today: Day, tank: Tank, cap: Levels) {
  require are_levels(today.start), are_levels(cap)
  require today.has_room_for_its_change(tank, cap), today.blends_by_volume(tank)

  claim every ion: Ion {
    is_within_cap(today.start.get(ion), today.before_dosing.get(ion), cap.get(ion))
  }
}

spec fn without_limits(setup: Setup) -> Setup { Setup { ..setup, max_dose: no_limits } }

proof fn moves_are_not_cut(setup: Setup, limits: Limits, start: Levels, level: Levels) {
  spec tank = setup.tank

  require setup.is_valid(), limits.are_valid(), are_levels(start), are_levels(level)
  require identical(setup.max_dose, limits.as_doses(tank))
  require every ion: Ion {
    tank.is_realistic(ion) and is_within_cap(start.get(ion), level.get(ion), setup.cap.get(ion))
  }

  claim every ion: Ion {
    free = move_ion(without_limits(setup), ion, start, level, none)
    poured = free.dose * (tank.liters / tank.strength.get(ion))
    if (if limits.get(ion) is some(limit) { poured <= limit }) {
      identical(move_ion(setup, ion, start, level, none), free)
    }
  } by {
    doses_match_milliliters(
      limits,
      tank,
      ion,
      move_ion(without_limits(setup), ion, start, level, none).dose,
    )
    move_is_not_cut(setup_of(setup, ion), start.get(ion), level.get(ion))
  }
}

proof fn move_is_not_cut(setup: IonSetup, start: F64, level: F64) {
  require setup.is_valid(), is_level(start), is_level(level), is_within_cap(start, level, setup.cap)

  spec free = move_toward(IonSetup { ..setup, max_dose: unlimited }, start, level, none)
  claim if setup.max_dose == unlimited or is_about_at_most(free.dose, setup.max_dose) {
    identical(move_toward(setup, start, level, none), free)
  }
}
