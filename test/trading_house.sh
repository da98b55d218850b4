#!/bin/sh
# Checks five million statements and ten million translations at a large trading house, and that its
# builder makes the same image after 100,000 renames there and back, as many corrections, a save
# and a restore.
set -e

stet build bench/trading_house.stet -o tmp/trading_house
tmp/trading_house 400000
