#!/bin/sh
# Checks that an importer can ban the uncapped call, and has no other way past the cap.
set -eu
. test/support/importer.sh

# Writes a program that makes a plan with the call $1, and runs the line $2. $3 goes above main.
write_program() {
  cat > src/main.stet <<END
import aquarium/reef { Levels, Request, Tank }
${3:-}

fn main() {
  one = Levels { calcium: 1.0, alkalinity: 1.0, magnesium: 1.0 }
  tank = Tank { liters: 1.0, tested: one, target: one * 9, consumption: one, strength: one }
  request = Request { tank }
  var plan = reef.$1(request)
  $2
  Console.print("{plan.pace is :uncapped} {plan.days.size}")
}
END
}

# The program runs, and prints $1.
prints() {
  stet run > printed
  echo "$1" | diff -u - printed
}

# The program is refused with the error code $1, and no other, so that a typo can't pass for it.
is_refused() {
  if stet check > report 2>&1; then
    echo "This should have been refused:"
    cat src/main.stet
    exit 1
  fi

  if [ "$(sed -n 's/.*: error: \([a-z-]*\): .*/\1/p' report | sort -u)" != "$1" ]; then
    echo "This should have been refused with $1:"
    cat src/main.stet report
    exit 1
  fi
}

# With no ban, a program may call plan_uncapped, and may replace one whole plan with another.
write_program plan_uncapped 'plan = reef.plan_uncapped(request)'
prints 'true 1'

# It can't relabel, edit or forge a plan.
for misuse in \
  'plan.pace = :capped(reef.daily_cap)' \
  'plan = reef.Plan { ..plan, pace: :capped(reef.daily_cap) }' \
  'plan = reef.Plan { tank, ceiling: plan.ceiling, limits: plan.limits, pace: :capped(reef.daily_cap), days: plan.days }' \
  'plan.days = reef.plan(request).days' \
  'plan.days[0].milliliters.calcium = -1.0' \
  'plan.days.clear()' \
  'plan.ceiling = one' \
  'plan.limits.calcium = 1.0' \
  'plan.tank.target = one'
do
  write_program plan_uncapped "$misuse"
  is_refused private-field
done

write_program plan 'plan = json.decode<reef.Plan>("\{}")' 'import json'
is_refused unmet-trait

# Nor can it reach the helpers that take any cap.
write_program plan '_ = reef.schedule(request, one * 100)'
is_refused not-public
write_program plan \
  '_ = day.plan_day(Setup { tank, ceiling: tank.target, cap: one * 100, max_dose: one }, 1, one, none)' \
  "$(printf 'import aquarium/reef/%s\n' day 'setup { Setup }')"
is_refused not-listed

# A function that lists what it uses has to name the uncapped call, and needn't name the capped one.
helper() { echo "fn replan(request: Request) -> reef.Plan uses $1 { reef.$2(request) }"; }
write_program plan 'plan = replan(request)' "$(helper nothing plan)"
prints 'false 8'
write_program plan 'plan = replan(request)' "$(helper reef.plan_uncapped plan_uncapped)"
prints 'true 1'
write_program plan 'plan = replan(request)' "$(helper nothing plan_uncapped)"
is_refused missing-uses

# Either ban stops the uncapped call, and leaves the capped one.
cp package.stet unbanned
for ban in 'aquarium/reef.plan_uncapped' 'other opt-outs'; do
  awk -v ban="$ban" '{ print } /^limits / { print "  nobody may use " ban }' unbanned > package.stet

  write_program plan 'plan = reef.plan(request)'
  prints 'false 8'
  write_program plan 'plan = reef.plan_uncapped(request)'
  is_refused over-limits
done
