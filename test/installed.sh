#!/bin/sh
# Adds the package to an empty program, and runs the demo there, as a user would.
set -e

package=$(pwd)
folder=$(mktemp -d)
trap 'rm -rf "$folder"' EXIT

cd "$folder"
stet new user tool empty
cd user
stet add "$package" house/crosswalk
sed 's#^import crosswalk#import house/crosswalk#' "$package/demo/main.stet" > src/main.stet
stet build --dev -o tmp/demo
tmp/demo | grep "5 of Oslo's BOLT-BOX is 3/5 of Pune's 8841"

# Any arguments are one more command to run in that program.
"$@"
