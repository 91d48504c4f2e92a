// The ranges that claims give to doses, caps and tanks. Their numbers are written out here, and no
// planning code uses them, so that a slip in one of its constants can't change the claims too.

// No day's dose is above this. It's a day's consumption and a step, which are each a million at
// most.
pub const largest_dose = 2.5e6

// The max_dose of an additive with no limit. It has to equal `unlimited` in limits.stet, and be
// above largest_dose, so that no day can be said to get such a limit.
pub const unlimited_dose = 3e6

pub spec fn is_dose(dose: F64) -> Bool { 0.0 <= dose <= largest_dose }

// This is the range of a max_dose, and so of any rise that one can give.
pub spec fn is_up_to_unlimited(dose: F64) -> Bool { 0.0 <= dose <= unlimited_dose }

// The uncapped call plans under a cap of a level's whole range, as `no_cap` in reef.stet gives it.
pub spec fn is_uncapped(cap: F64) -> Bool { cap == 1e6 }

// This range of volumes and strengths is far beyond any real tank or additive, and well within what
// a float can hold.
pub spec fn is_realistic_size(size: F64) -> Bool { 1e-12 <= size <= 1e12 }
