// Plans the recovery of a tank that has run low, and then a rescue of the same tank after a crash.

import reef { Levels, Plan, Request, Tank, WaterChange }

const tank = Tank {
  liters: 200.0,
  tested: Levels { calcium: 380.0, alkalinity: 6.2, magnesium: 1180.0 },
  target: Levels { calcium: 430.0, alkalinity: 8.5, magnesium: 1350.0 },
  consumption: Levels { calcium: 4.0, alkalinity: 0.5, magnesium: 1.0 },
  // The calcium bottle says that 1 mL raises 100 liters by 0.37 ppm, so it raises 1 liter by 37.
  strength: Levels { calcium: 37.0, alkalinity: 5.3, magnesium: 47.0 },
}

fn main() {
  salt_mix = Levels { calcium: 440.0, alkalinity: 9.0, magnesium: 1320.0 }
  water_changes: List<WaterChange> = [WaterChange { day: 3, liters: 30.0, salt_mix }]
  print_plan(reef.plan(Request { tank, water_changes, min_days: 5 }))

  Console.print("")
  crashed = Tank { ..tank, tested: Levels { ..tank.target, alkalinity: 4.0 } }
  print_plan(reef.plan_uncapped(Request { tank: crashed }))
}

fn print_plan(plan: Plan) {
  if plan.pace is :uncapped {
    Console.print("UNCAPPED: a level may swing by more than is safe.")
  }

  print_row("Day", ["Ca mL", "Alk mL", "Mg mL", "Ca ppm", "Alk dKH", "Mg ppm"], "")
  for day in plan.days {
    (ml, end) = (day.milliliters, day.end)
    numbers = [ml.calcium, ml.alkalinity, ml.magnesium, end.calcium, end.alkalinity, end.magnesium]
    note: Text = if day.water_change is some(change) {
      "  change {change.liters} L first"
    } else {
      ""
    }

    print_row("{day.number}", numbers.map(number => number.to_fixed(1)), note)
  }

  if plan.days_to_target() is some(days) {
    Console.print("At its targets after {days.with_noun("day", "days")}.")
  }

  if not plan.ends_arrived() {
    Console.print("Not at its targets by the end of this schedule.")
  }
}

fn print_row(day: Str, cells: [Text], note: Str) {
  Console.print("{day.pad_start(3)}{cells.map(cell => cell.pad_start(9)).join("")}{note}")
}
