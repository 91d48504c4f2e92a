// The lemmas that take the cap from a day's three levels to every moment between them.

part of reef

proof fn one_day_is_within(level: F64, end: F64, from: F64, to: F64, cap: F64) {
  require is_level(level), is_level(end), is_level(cap), 0.0 <= from <= 1.0, 0.0 <= to <= 1.0
  require (level - end).abs() <= cap + 1e-6

  claim (partway(level, end, to) - partway(level, end, from)).abs() <= cap + 2e-6
}

// The move is an average of the three that are required to be within the cap, in that order
// weighted by `1 - from`, `from - to` and `to`.
proof fn two_days_are_within(
  level: F64,
  end: F64,
  next_level: F64,
  next_end: F64,
  from: F64,
  to: F64,
  cap: F64,
) {
  require is_level(level), is_level(end), is_level(next_level), is_level(next_end), is_level(cap)
  require 0.0 <= to <= from <= 1.0
  require (level - next_level).abs() <= cap + 1e-6
  require (end - next_level).abs() <= cap + 1e-6
  require (end - next_end).abs() <= cap + 1e-6

  claim (partway(next_level, next_end, to) - partway(level, end, from)).abs() <= cap + 2e-6
}
