#!/bin/sh
# Proves a program that has installed the package. Run it from the project's top.
# A user's proof checks the package's `proved require` lines again, and is stricter than our own.
exec sh test/installed.sh stet prove --time-limit none
