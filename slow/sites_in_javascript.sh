#!/bin/sh
# The gate checks the sites' fingerprints in native code, but players get JavaScript, whose floats
# and 64-bit numbers have to give the same floors. Run this after changing the version of Stet.
cd "$(dirname "$0")/.." && exec stet test --js site/src/sites.tests
