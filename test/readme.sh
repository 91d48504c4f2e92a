#!/bin/sh
# Runs README.md's example in a program that imports the package.
set -eu
. test/support/importer.sh

sed -n '/^```stet$/,/^```$/p' "$package/README.md" | grep -v '^```' > src/main.stet
stet run > printed
diff -u - printed <<'END'
Day 1: 56.6 mL of alkalinity
Day 2: 51.3 mL of alkalinity
Day 3: 30.2 mL of alkalinity
Day 4: 18.9 mL of alkalinity
At its targets after 4 days
END
