// The reasons that a plan may be refused.

import ./levels { Ion }

pub type Problem =
  | bad_volume
  | bad_test_result(Ion)
  | bad_target(Ion)
  | bad_ceiling(Ion)
  | bad_consumption(Ion)
  | bad_strength(Ion)
  | bad_limit(Ion)
  | bad_cap(Ion)
  | bad_day_limits
  // Each of these holds the day of a water change.
  | bad_change_day(Int)
  | two_changes_on(Int)
  | bad_change_volume(Int)
  | bad_salt_mix(Int, Ion)
  | change_exceeds_cap(Int, Ion)
  | bad_offer_least
  | bad_offer_most
  | bad_offer_interval
  | bad_offer_first_day
  | bad_offer_salt_mix(Ion)
  // The additive's limit is less than the tank consumes.
  | limit_too_low(Ion)
  // The additive is so weak for the tank's size that a float can't hold its milliliters.
  | dose_overflows(Ion)

pub Problem is Shown {
  fn text(self) -> Text {
    level = "a number from 0 to 1,000,000"
    match self {
      :bad_volume => "the tank's volume must be a finite number above 0"
      :bad_test_result(ion) => "the {ion.name} test result must be {level}"
      :bad_target(ion) => "the {ion.name} target must be a number from 0 to {highest_target(ion)}"
      :bad_ceiling(ion) => "the {ion.name} ceiling must be from its target to {highest_target(ion)}"
      :bad_consumption(ion) => "the daily {ion.name} consumption must be {level}"
      :bad_strength(ion) => "the {ion.name} additive's strength must be a finite number above 0"
      :bad_limit(ion) => "the {ion.name} additive's limit must be a finite number above 0"
      :bad_cap(ion) => "the {ion.name} cap must be above 0, and no higher than daily_cap"
      :bad_day_limits => "min_days must be from 0 to max_days"
      :bad_change_day(day) => "a water change must be on a day from 1 to max_days, not {day}"
      :two_changes_on(day) => "there are two water changes on day {day}"
      :bad_change_volume(day) => "day {day}'s water change must be from 0 to the tank's volume"
      :bad_salt_mix(day, ion) => "the {ion.name} in day {day}'s salt mix must be {level}"
      :change_exceeds_cap(day, ion) =>
        "day {day}'s water change would move {ion.name} by more than its cap, so change less water"
      :bad_offer_least => "the offer's least liters must be above 0"
      :bad_offer_most => "the offer's most liters must be from its least to the tank's volume"
      :bad_offer_interval => "the offer's interval must be at least 1 day"
      :bad_offer_first_day => "the offer's first day must be at least 1"
      :bad_offer_salt_mix(ion) => "the {ion.name} in the offer's salt mix must be {level}"
      :limit_too_low(ion) => "the {ion.name} additive's limit is less than the tank consumes"
      :dose_overflows(ion) => "the {ion.name} additive is too weak for a tank of this size"
    }
  }
}

table highest_target(ion: Ion) -> Str {
  :calcium    => "800 ppm"
  :alkalinity => "20 dKH"
  :magnesium  => "2,500 ppm"
}
