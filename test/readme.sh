#!/bin/sh
# Runs README.md's examples in a program that imports the package.
set -eu
. test/support/importer.sh

# Runs example number $1, which has to print what's on the standard input.
example_prints() {
  cat > expected
  use_example "$1"
  stet run > printed
  diff -u expected printed
}

example_prints 1 <<'END'
Day 1: 56.6 mL of alkalinity
Day 2: 51.3 mL of alkalinity
Day 3: 30.2 mL of alkalinity
Day 4: 18.9 mL of alkalinity
At its targets after 4 days
END

example_prints 2 <<'END'
Day 1: change 40.0 L
Day 8: change 40.0 L
Day 15: change 40.0 L
Arrived after 16 days
END

example_prints 3 <<'END'
Day 1: 150.0 mL of magnesium
Day 2: 150.0 mL of magnesium
Day 3: 150.0 mL of magnesium
Day 4: 150.0 mL of magnesium
Day 5: 150.0 mL of magnesium
Day 6: 150.0 mL of magnesium
Day 7: 150.0 mL of magnesium
Day 8: 47.9 mL of magnesium
At its targets after 8 days
END

# Every example has to say so if its plan ends off the targets, whether or not it ever arrived.
# Each gets a tank that's at its targets until a water change, and then a plan that's cut short.
ends_off() {
  sed -i "s/reef\.plan(\(.*\))\$/reef.plan(Request { ..\1, offer: none, max_days: 2, $1 })/" src/main.stet
  stet run > printed
  tail -n 1 printed > last
  echo "The tank hasn't arrived at the end of this plan" | diff -u - last
}

change='reef.WaterChange { day: 2, liters: 40.0, salt_mix: Levels { ..tank.target, magnesium: 1590.0 } }'
for number in $(seq "$example_count"); do
  use_example "$number"
  ends_off "tank: Tank { ..tank, tested: tank.target }, ceiling: none, water_changes: [$change]"
  grep -q 'after 0 days' printed

  use_example "$number"
  ends_off 'water_changes: []'
done
