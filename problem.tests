fn sentence(problem: Problem) -> Text { "{problem}" }

test sentence {
  :bad_volume                      => "the tank's volume must be a finite number above 0"
  :bad_test_result(:calcium)       => "the calcium test result must be a number from 0 to 1,000,000"
  :bad_target(:calcium)            => "the calcium target must be a number from 0 to 800 ppm"
  :bad_target(:alkalinity)         => "the alkalinity target must be a number from 0 to 20 dKH"
  :bad_target(:magnesium)          => "the magnesium target must be a number from 0 to 2,500 ppm"
  :bad_ceiling(:alkalinity)        => "the alkalinity ceiling must be from its target to 20 dKH"
  :bad_consumption(:calcium)       => "the daily calcium consumption must be a number from 0 to 1,000,000"
  :bad_strength(:calcium)          => "the calcium additive's strength must be a finite number above 0"
  :bad_limit(:magnesium)           => "the magnesium additive's limit must be a finite number above 0"
  :bad_cap(:magnesium)             => "the magnesium cap must be above 0, and no higher than daily_cap"
  :bad_day_limits                  => "min_days must be from 0 to max_days"
  :bad_change_day(0)               => "a water change must be on a day from 1 to max_days, not 0"
  :two_changes_on(7)               => "there are two water changes on day 7"
  :bad_change_volume(7)            => "day 7's water change must be from 0 to the tank's volume"
  :bad_salt_mix(7, :calcium)       => "the calcium in day 7's salt mix must be a number from 0 to 1,000,000"
  :change_exceeds_cap(7, :calcium) => "day 7's water change would move calcium by more than its cap, so change less water"
  :bad_offer_least                 => "the offer's least liters must be above 0"
  :bad_offer_most                  => "the offer's most liters must be from its least to the tank's volume"
  :bad_offer_interval              => "the offer's interval must be at least 1 day"
  :bad_offer_first_day             => "the offer's first day must be at least 1"
  :bad_offer_salt_mix(:calcium)    => "the calcium in the offer's salt mix must be a number from 0 to 1,000,000"
  :limit_too_low(:calcium)         => "the calcium additive's limit is less than the tank consumes"
  :dose_overflows(:magnesium)      => "the magnesium additive is too weak for a tank of this size"
}
