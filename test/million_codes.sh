#!/bin/sh
# Builds a crosswalk of a million codes, and checks a million translations.
set -e

stet build bench/long_rings.stet -o tmp/long_rings
tmp/long_rings 42000
