// Checks how a plan makes room for the next morning's water change. Unless a test says otherwise,
// only alkalinity moves, 1 dKH takes 40 mL, and the tank's 200 L consume 0.5 dKH a day.

import reef { Request, Tank, WaterChange }
import ../helpers { ions, rows, steady }

fn change_on(day: Int, liters: F64, salt_mix: F64) -> WaterChange {
  WaterChange { day, liters, salt_mix: ions(420.0, salt_mix, 1350.0) }
}

fn change_on_day_2(tested: F64, target: F64, liters: F64, salt_mix: F64) -> Request {
  tank = Tank { ..steady, tested: ions(420.0, tested, 1350.0), target: ions(420.0, target, 1350.0) }
  Request { tank, water_changes: [change_on(2, liters, salt_mix)] }
}

test "a low level gets a smaller dose before a change that raises it" {
  plan = reef.plan(change_on_day_2(tested: 7.0, target: 9.0, liters: 40.0, salt_mix: 11.0))
  expect rows(plan, :alkalinity) == [(7.0, 30.0, 7.25), (8.0, 30.0, 8.25), (8.25, 50.0, 9.0)]
  expect plan.days_to_target() == 3
}

test "a level is held still before a change that takes the whole cap" {
  plan = reef.plan(change_on_day_2(tested: 7.0, target: 9.0, liters: 40.0, salt_mix: 12.0))
  expect rows(plan, :alkalinity) == [(7.0, 20.0, 7.0), (8.0, 20.0, 8.0), (8.0, 60.0, 9.0)]
}

test "a change that passes the cap with the level held still is refused, unless it's uncapped" {
  request = change_on_day_2(tested: 6.0, target: 9.0, liters: 50.0, salt_mix: 11.0)
  expect reef.plan(request) fails :change_exceeds_cap(2, :alkalinity)
  expect rows(reef.plan_uncapped(request), :alkalinity) == [(6.0, 140.0, 9.0), (9.5, 0.0, 9.0)]
}

test "a falling level is dosed to slow it before a change that lowers it" {
  var request = change_on_day_2(tested: 10.0, target: 8.0, liters: 40.0, salt_mix: 7.0)
  request.tank.consumption.alkalinity = 1.0
  expect rows(reef.plan(request), :alkalinity)
    == [(10.0, 20.0, 9.5), (9.0, 20.0, 8.5), (8.5, 20.0, 8.0)]
}

test "nothing is held back for a change that goes the other way" {
  plan = reef.plan(change_on_day_2(tested: 7.0, target: 9.0, liters: 40.0, salt_mix: 7.0))
  expect rows(plan, :alkalinity) == [(7.0, 60.0, 8.0), (7.8, 60.0, 8.8), (8.8, 28.0, 9.0)]
}

test "a change that goes the other way is refused, even if holding back would let it fit" {
  request = change_on_day_2(tested: 7.0, target: 9.0, liters: 40.0, salt_mix: 2.5)
  expect reef.plan(request) fails :change_exceeds_cap(2, :alkalinity)
}

test "nothing is held back for a change of all the water, which fits or doesn't" {
  plan = reef.plan(change_on_day_2(tested: 7.0, target: 9.0, liters: 200.0, salt_mix: 8.0))
  expect rows(plan, :alkalinity) == [(7.0, 60.0, 8.0), (8.0, 60.0, 9.0)]

  too_rich = change_on_day_2(tested: 7.0, target: 9.0, liters: 200.0, salt_mix: 8.5)
  expect reef.plan(too_rich) fails :change_exceeds_cap(2, :alkalinity)
}

test "each ion is held back by itself, under the cap that was asked for" {
  tank = Tank { ..steady, tested: ions(400.0, 8.0, 1350.0), target: ions(440.0, 8.0, 1350.0) }
  change = WaterChange { day: 2, liters: 40.0, salt_mix: tank.target }
  plan = reef.plan(Request { tank, water_changes: [change] }, ions(10.0, 1.0, 50.0))
  expect plan.days.map(day => day.end.calcium.round_to(9)) == [402.5, 412.5, 422.5, 432.5, 440.0]
  expect plan.days[1].before_dosing.calcium.round_to(9) == 410.0
  expect plan.days.all(day => day.milliliters.alkalinity == 20.0)
}

test "changes on consecutive days don't share a cap" {
  var request = change_on_day_2(tested: 7.0, target: 9.0, liters: 40.0, salt_mix: 12.0)
  request.water_changes.push(change_on(3, 40.0, 13.0))
  expect rows(reef.plan(request), :alkalinity)
    == [(7.0, 20.0, 7.0), (8.0, 20.0, 8.0), (9.0, 20.0, 9.0)]
}

test "the way back from one change is held back for the next" {
  var request = change_on_day_2(tested: 8.0, target: 8.0, liters: 40.0, salt_mix: 3.0)
  request.water_changes.push(change_on(3, 40.0, 11.0))
  expect rows(reef.plan(request), :alkalinity)
    == [(8.0, 20.0, 8.0), (7.0, 30.0, 7.25), (8.0, 20.0, 8.0)]
}

test "a swing of exactly the cap isn't held back for its rounding" {
  // As floats, 8.3 is a little more than 1 above 7.3.
  whole = reef.plan(change_on_day_2(tested: 7.3, target: 9.0, liters: 200.0, salt_mix: 8.3))
  expect rows(whole, :alkalinity) == [(7.3, 60.0, 8.3), (8.3, 48.0, 9.0)]

  arriving = reef.plan(change_on_day_2(tested: 7.3, target: 7.55, liters: 40.0, salt_mix: 11.3))
  expect arriving.days_to_target() == 1
}
