#!/bin/sh
# Adds the package to an empty program, and runs the demo there, as a user would.
set -e

package=$(pwd)
folder=$(mktemp -d)
trap 'rm -rf "$folder"' EXIT

cd "$folder"
stet new user tool empty
cd user
stet add "$package" house/crosswalk
sed 's#^import crosswalk#import house/crosswalk#' "$package/demo/main.stet" > src/main.stet
stet build --dev -o tmp/demo
tmp/demo | grep "5 of Oslo's BOLT-BOX is 3/5 of Pune's 8841"

# A user's proof checks the package's `proved require` lines again, and is stricter than our own.
stet prove --time-limit none
