import ./levels { Ion, Levels }
import ./reef { Plan }
import ./tank { Tank }

pub fn ions(calcium: F64, alkalinity: F64, magnesium: F64) -> Levels {
  Levels { calcium, alkalinity, magnesium }
}

// A tank that's at its targets. Floats hold its numbers exactly, so tests can compare with ==.
pub const steady = Tank {
  liters: 200.0,
  tested: ions(420.0, 8.0, 1350.0),
  target: ions(420.0, 8.0, 1350.0),
  consumption: ions(4.0, 0.5, 1.0),
  strength: ions(40.0, 5.0, 50.0),
}

pub const ceiling = ions(450.0, 8.5, 1400.0)

// The steady tank, but with this much magnesium, of which it uses this much a day.
pub fn with_magnesium(tested: F64, used: F64 = 0.0) -> Tank {
  Tank { ..steady, tested: ions(420.0, 8.0, tested), consumption: ions(4.0, 0.5, used) }
}

// Returns each day's level of this ion before dosing, its milliliters and its level at the end.
pub fn rows(plan: Plan, ion: Ion) -> List<(F64, F64, F64)> {
  plan.days.map(
    day => (
      day.before_dosing.get(ion).round_to(9),
      day.milliliters.get(ion).round_to(9),
      day.end.get(ion).round_to(9),
    )
  )
}

// Returns the day and the liters of each added change, and the level of this ion that it leaves.
pub fn added(plan: Plan, ion: Ion) -> List<(Int, F64, F64)> {
  plan.days.filter(day => day.is_change_added).map(day => {
    change = day.water_change else panic("an added change is a change")
    (day.number, change.liters.round_to(6), day.before_dosing.get(ion).round_to(6))
  })
}
