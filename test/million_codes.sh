#!/bin/sh
# Builds a crosswalk of a million codes, and checks a million translations.
set -e

stet build bench/main.stet -o tmp/bench
tmp/bench 42000
