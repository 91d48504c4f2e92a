#!/bin/sh
# Releases a program that imports the package. Its release proves the package's claims again, and
# can fail where the package's own proof passes.
set -eu
. test/support/importer.sh

use_example 1
stet release
