// The lemmas that show when a schedule may refuse a water change.

part of reef

// The days that are planned so far are the ones that passes_cap_on asks for.
proof fn refusal_is_fair(request: Request, cap: Levels, days: List<Day>, next: WaterChange?) {
  require fits_in_a_list(days)
  require are_dosed_by_the_rules(days, request.setup_under(cap), next)
  require has_changes_so_far(days, request.water_changes), request.lists_on(days.size + 1, next)
  require every day in days { not day.is_change_added }

  spec morning = levels_after(request.tank.tested, days, days.size)
  claim every ion: Ion {
    if next is some(change) and change.swing(morning, request.tank.liters, ion) > cap.get(ion) {
      request.passes_cap_on(days.size + 1, ion, cap)
    }
  } by {
    if next is some(change) and change.swing(morning, request.tank.liters, ion) > cap.get(ion) {
      prove request.passes_cap_after(days, days.size + 1, ion, cap)
    }
  }
}

// This level is between the lowest and the highest of the waters that the request names.
spec fn Request.spans(self, ion: Ion, level: F64) -> Bool {
  (@tank.tested.get(ion) <= level
      or @tank.target.get(ion) <= level
      or any change in @water_changes { change.salt_mix.get(ion) <= level })
    and (@tank.tested.get(ion) >= level
      or @tank.target.get(ion) >= level
      or any change in @water_changes { change.salt_mix.get(ion) >= level })
}

// A change that is gentle in the lowest and the highest water is gentle in any between them.
proof fn gentle_change_fits(request: Request, cap: Levels, now: Levels, next: WaterChange?) {
  require request.is_valid(), are_levels(now), every ion: Ion { request.spans(ion, now.get(ion)) }
  require if next is some(change) {
    any listed in request.water_changes { identical(listed, change) }
  }

  claim every ion: Ion {
    if request.is_gentle(cap) and next is some(change) {
      change.swing(now, request.tank.liters, ion) <= cap.get(ion)
    }
  }

  spec liters = request.tank.liters
  if request.is_gentle(cap) and next is some(change) {
    prove every ion: Ion { change.swing(now, liters, ion) <= cap.get(ion) } by {
      water.nearer_water_swings_less(change, liters, now, request.tank.tested, ion)
      water.nearer_water_swings_less(change, liters, now, request.tank.target, ion)
      prove every other in request.water_changes {
        if levels.is_between(now.get(ion), change.salt_mix.get(ion), other.salt_mix.get(ion)) {
          change.swing(now, liters, ion) <= cap.get(ion)
        }
      } by {
        water.nearer_water_swings_less(change, liters, now, other.salt_mix, ion)
      }
    }
  }
}
