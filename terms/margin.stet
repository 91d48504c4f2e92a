// What the claims allow for rounding, in ppm or dKH unless it says otherwise. No planning code uses
// these, so that a slip in rounding.stet can't change the claims too.
//
// README.md promises a millionth, and the claims that make that promise write it out as 1e-6. The
// margins here are the tighter ones that helpers and lemmas claim on the way. Each is built from
// those above it, and the largest, `overnight`, still leaves room for a float_error.

// Floats near a million, the highest level, are about 1e-10 apart. This covers one sum or blend.
pub const one_operation = 1e-9

// This covers a whole formula, such as the difference between two ways of working out a blend.
pub const float_error = 1e-8

// The difference that the planner ignores. It has to equal `rounding`.
pub const ignored = 1e-7

// A test against `rounding` is itself rounded, so what it really ignores is between these. They're
// `ignored` less and plus a float_error.
pub const ignored_at_least = 9e-8
pub const ignored_at_most = 1.1e-7

// How far an added change may pass the cap, a ceiling or a floor. It's `slack` and two
// float_errors. It has to be under ignored_at_least, or such a change could be refused or held back
// for.
pub const added_change = 7e-8

// How far a water change that's accepted may pass the cap. It's ignored_at_most and a float_error,
// rounded up.
pub const accepted_change = 2e-7

// How far a day's move and the next morning's change may pass the cap together. It's
// accepted_change, ignored_at_most four times and two float_errors, which come to 6.6e-7, rounded
// up. One of the four is for holding back, and three are for rounding the day's end to its target.
pub const overnight = 8e-7

// Turning a share of the tank's water into liters and back alters it by no more than this.
pub const share_error = 1e-15

// The part of a dose that's taken to be rounding. It has to equal `last_bits` in rounding.stet.
pub const last_bits = 2e-15
