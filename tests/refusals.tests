// Checks which refusal a request gets when it deserves several.

import reef { Limits, Offer, Request, WaterChange }
import ../helpers { ceiling, ions, steady }

test "a request with many mistakes is refused for each in turn" {
  salt_mix = steady.target
  offer = Offer { salt_mix, least_liters: 10.0, most_liters: 40.0, interval_days: 7 }
  var request = Request {
    tank: steady,
    water_changes: [WaterChange { day: 0, liters: 20.0, salt_mix }],
    min_days: 400,
    ceiling: ions(450.0, 7.9, 1400.0),
    offer: Offer { ..offer, least_liters: 0.0 },
    limits: Limits { calcium: 0.0, alkalinity: 10.0 },
  }

  expect reef.plan(request) fails :bad_ceiling(:alkalinity)
  request.ceiling = ceiling
  expect reef.plan(request) fails :bad_limit(:calcium)
  request.limits.calcium = 100.0
  expect reef.plan(request) fails :bad_day_limits
  request.min_days = 1
  expect reef.plan(request) fails :bad_change_day(0)
  request.water_changes[0].day = 1
  expect reef.plan(request) fails :bad_offer_least
  request.offer = offer
  expect reef.plan(request) fails :limit_too_low(:alkalinity)
  request.limits.alkalinity = 20.0
  expect reef.plan(request).ends_arrived()
}

test "of two limits that are too low, the first ion's is refused" {
  limits = Limits { calcium: 19.0, alkalinity: 10.0 }
  expect reef.plan(Request { tank: steady, limits }) fails :limit_too_low(:calcium)
}

test "of several swings past the cap, the earliest day's first ion is refused" {
  water_changes: List<WaterChange> = [
    WaterChange { day: 5, liters: 100.0, salt_mix: ions(470.0, 8.0, 1350.0) },
    WaterChange { day: 2, liters: 100.0, salt_mix: ions(420.0, 11.0, 1500.0) },
  ]
  expect reef.plan(Request { tank: steady, water_changes }) fails :change_exceeds_cap(
    2,
    :alkalinity,
  )
}
