#!/bin/sh
# Releases programs that import the package. Their releases prove the package's claims again, and
# can fail where the package's own proof passes.
set -eu
. test/support/importer.sh

# Each of README.md's examples, with each call.
for number in $(seq "$example_count"); do
  use_example "$number"
  stet release

  sed -i 's/reef\.plan(/reef.plan_uncapped(/' src/main.stet
  grep -q plan_uncapped src/main.stet
  stet release
done

# A program with rules of its own, which rest on the package's.
cat > src/main.stet <<'END'
must not panic

import aquarium/reef { Levels, Plan, Request, Tank }

fn plan_for(request: Request, is_crash: Bool) -> Plan {
  claim if succeeds { request.min_days <= result.days.size <= request.max_days }

  if is_crash { reef.plan_uncapped(request) } else { reef.plan(request, reef.daily_cap / 2) }
}

fn main() {
  one = Levels { calcium: 1.0, alkalinity: 1.0, magnesium: 1.0 }
  tank = Tank { liters: 1.0, tested: one, target: one * 9, consumption: one, strength: one }
  for is_crash in [false, true] {
    plan = plan_for(Request { tank }, is_crash)
    Console.print("{plan.days_to_target() else 0} {plan.days_to_target_of(:calcium) else 0}")
    Console.print("{plan.ends_arrived()}")
  }
}
END
stet release
