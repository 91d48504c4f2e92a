#!/bin/sh
# Proves all of the package's claims from a program that imports it. That can't use proofs/found/,
# so it can fail where the package's own proof passes. It takes about a minute with an empty cache.
# Run it from the package's folder after changing a proof.
set -eu
. test/support/importer.sh

use_example 1
stet prove deps
