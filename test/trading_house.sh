#!/bin/sh
# Checks five million statements and ten million translations, at a large trading house.
set -e

stet build bench/trading_house.stet -o tmp/trading_house
tmp/trading_house 400000
