// What the planner ignores because floats round.

// Floats round, so ten steps of 0.1 fall just short of 1. A difference this small is ignored, or a
// plan could spend a further day on it, or refuse a water change that's exactly at the cap.
pub const rounding = 1e-7

// An added change may pass a limit by this much, so that rounding can't rule out one that fits
// exactly. It's less than a day allows for, so the change is never refused or held back for.
pub const slack = rounding / 2.0

// A dose of exactly the limit may be a few bits above max_dose, which was rounded too.
pub fn is_within(dose: F64, max_dose: F64) -> Bool { dose - max_dose <= (max_dose + 1.0) * 2e-15 }
