// Checks the water changes that a plan adds. Unless a test says otherwise, the tank has 200 L, only
// magnesium is off its target of 1350, nothing consumes it, and its ceiling is 1400.

import reef { Offer, Problem, Request }
import ../helpers { ions, steady }

const weekly = Offer {
  salt_mix: ions(420.0, 8.0, 1300.0),
  least_liters: 10.0,
  most_liters: 40.0,
  interval_days: 7,
}

test "both calls refuse a bad offer, even when no level is high" {
  (offer, expected) = each(
    (Offer { ..weekly, least_liters: 0.0 }, Problem.bad_offer_least),
    (Offer { ..weekly, least_liters: F64.nan() }, Problem.bad_offer_least),
    (Offer { ..weekly, least_liters: 50.0 }, Problem.bad_offer_most),
    (Offer { ..weekly, most_liters: 201.0 }, Problem.bad_offer_most),
    (Offer { ..weekly, most_liters: F64.nan() }, Problem.bad_offer_most),
    (Offer { ..weekly, interval_days: 0 }, Problem.bad_offer_interval),
    (Offer { ..weekly, salt_mix: ions(-1.0, 8.0, 1300.0) }, Problem.bad_offer_salt_mix(:calcium)),
    (Offer { ..weekly, salt_mix: ions(420.0, 8.0, 2e6) }, Problem.bad_offer_salt_mix(:magnesium)),
  )
  request = Request { tank: steady, offer }
  expect reef.plan(request) fails problem and problem == expected
  expect reef.plan_uncapped(request) fails blamed and blamed == expected
}

test "an offer at its limits is accepted, and isn't used when no level is high" {
  salt_mix = ions(0.0, 1e6, 0.0)
  offer = Offer { salt_mix, least_liters: 200.0, most_liters: 200.0, interval_days: 1 }
  request = Request { tank: steady, min_days: 3 }
  expect reef.plan(Request { ..request, offer }).days == reef.plan(request).days
  expect reef.plan_uncapped(Request { ..request, offer }).days == reef.plan(request).days
}
