#!/bin/sh
# Withdraws one company's 2,000 codes from 1.56 million statements, in less time than adding took.
set -e

stet build bench/drop_subsidiary.stet -o tmp/drop_subsidiary
tmp/drop_subsidiary
