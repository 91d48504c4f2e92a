// What the planner ignores because floats round. The claims have their own numbers, in
// terms/margin.stet, which have to change with these.

// Floats round, so ten steps of 0.1 fall just short of 1. A difference this small is ignored, or a
// plan could spend a further day on it, or refuse a water change that's exactly at the cap.
pub const rounding = 1e-7

// An added change may pass the cap, a ceiling or a floor by this much, so that rounding can't rule
// out one that fits exactly. It's less than a day allows for, so the change is never refused or
// held back for.
pub const slack = rounding / 2.0

// Two doses that are equal on paper may differ by this part of their size, since each was rounded
// a few times, by about 1e-16 each time.
const last_bits = 2e-15

// The 1 is added so that a dose near 0 has some allowance too.
pub fn is_about_at_most(amount: F64, most: F64) -> Bool {
  amount - most <= (most + 1.0) * last_bits
}
