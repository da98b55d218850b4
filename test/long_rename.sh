#!/bin/sh
# Expects a first rename to a long code to be about as quick among 4.8 million codes as among 48,000.
set -e

stet build bench/long_rename.stet -o tmp/long_rename
tmp/long_rename
