import ./levels { Levels }
import ./tank { Tank }

pub fn ions(calcium: F64, alkalinity: F64, magnesium: F64) -> Levels {
  Levels { calcium, alkalinity, magnesium }
}

// A tank that's at its targets. Floats hold its numbers exactly, so tests can compare with ==.
pub const steady = Tank {
  liters: 200.0,
  tested: ions(420.0, 8.0, 1350.0),
  target: ions(420.0, 8.0, 1350.0),
  consumption: ions(4.0, 0.5, 1.0),
  strength: ions(40.0, 5.0, 50.0),
}

pub const ceiling = ions(450.0, 8.5, 1400.0)

// The steady tank, but with this much magnesium, of which it uses this much a day.
pub fn with_magnesium(tested: F64, used: F64 = 0.0) -> Tank {
  Tank { ..steady, tested: ions(420.0, 8.0, tested), consumption: ions(4.0, 0.5, used) }
}
