#!/bin/sh
# Runs README.md's examples in a program that imports the package.
set -eu
. test/support/importer.sh

# Each has to print just what README.md shows after it.
[ "$example_count" -gt 0 ]
for number in $(seq "$example_count"); do
  use_example "$number"
  stet run > printed
  readme_block text "$number" | diff -u - printed
done

# Every example has to say so if its plan ends off the targets, whether or not it ever arrived.
# Each gets a tank that's at its targets until a water change, and then a plan that's cut short.
ends_off() {
  sed -i "s/reef\.plan(\(.*\))\$/reef.plan(Request { ..\1, offer: none, max_days: 2, $1 })/" src/main.stet
  stet run > printed
  tail -n 1 printed > last
  echo "The tank hasn't arrived at the end of this plan" | diff -u - last
}

change='reef.WaterChange { day: 2, liters: 40.0, salt_mix: Levels { ..tank.target, magnesium: 1590.0 } }'
for number in $(seq "$example_count"); do
  use_example "$number"
  ends_off "tank: Tank { ..tank, tested: tank.target }, ceiling: none, water_changes: [$change]"
  grep -q 'after 0 days' printed

  use_example "$number"
  ends_off 'water_changes: []'
done
