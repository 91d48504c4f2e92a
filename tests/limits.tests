// Checks the limits on each additive. Unless a test says otherwise, the tank is the steady one,
// where 1 ppm of calcium takes 5 mL, 1 dKH takes 40 mL and 1 ppm of magnesium takes 4 mL.

import reef { Ion, Limits, Request }
import ../helpers { steady }

test "both calls refuse a limit that isn't a finite number above 0, naming the additive" {
  bad = each(0.0, -5.0, F64.infinity(), F64.nan())
  (limits, ion) = each(
    (Limits { calcium: bad }, Ion.calcium),
    (Limits { calcium: 70.0, alkalinity: bad }, Ion.alkalinity),
    (Limits { magnesium: bad }, Ion.magnesium),
  )
  request = Request { tank: steady, limits }
  expect reef.plan(request) fails :bad_limit(named) and named == ion
  expect reef.plan_uncapped(request) fails :bad_limit(blamed) and blamed == ion
}
