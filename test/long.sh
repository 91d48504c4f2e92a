#!/bin/sh
# Plans a million days in a built program: each with a listed water change, each with an added one,
# each at a limit, and each with an added change that a limit cuts. That takes about a second, so
# the time limit only catches work that grows faster than the schedule does.
set -eu
. test/support/importer.sh

cat > src/main.stet <<'END'
import aquarium/reef { Levels, Limits, Offer, Request, Tank, WaterChange }

const days = 1_000_000

fn main() {
  target = Levels { calcium: 421.7, alkalinity: 8.3, magnesium: 1349.9 }
  consumption = Levels { calcium: 3.3, alkalinity: 0.47, magnesium: 0.1 }
  tank = Tank { liters: 189.3, tested: target, target, consumption, strength: target }
  water_changes = List.filled_by(days, at => WaterChange {
    day: days - at,
    liters: 1.9,
    salt_mix: target,
  })

  plan = reef.plan(Request { tank, water_changes, max_days: 2 * days })
  Console.print("{plan.days.size} {plan.days.count(day => day.dose == consumption)}")

  high = Tank {
    ..tank,
    tested: Levels { ..target, magnesium: 2400.0 },
    consumption: Levels { ..consumption, magnesium: 0.0 },
  }
  offer = Offer { salt_mix: target - 1, least_liters: 1e-4, most_liters: 1e-4, interval_days: 1 }
  slow = reef.plan(Request { tank: high, offer, max_days: days })
  Console.print("{slow.days.size} {slow.days.count(day => day.is_change_added)}")

  // Alkalinity rises by a millionth a day.
  low = Tank { ..tank, tested: Levels { ..target, alkalinity: 7.3 } }
  limits = Limits { alkalinity: 0.470001 * 189.3 / 8.3 }
  limited = reef.plan(Request { tank: low, limits, max_days: 2 * days })
  Console.print("{limited.days.size} {limited.days_to_target() else 0}")

  // That limit doses back what 0.1893 mL of the new water takes away.
  larger = Offer { ..offer, most_liters: 1.0 }
  cut = reef.plan(Request { tank: high, offer: larger, limits, max_days: days })
  back = cut.days.count(day => day.is_change_added and day.end.alkalinity == target.alkalinity)
  Console.print("{cut.days.size} {back}")
}
END

stet build -o long > /dev/null
timeout 60 ./long > printed
printf '%s\n' '1000000 1000000' '1000000 1000000' '1000000 1000000' '1000000 1000000' |
  diff -u - printed
