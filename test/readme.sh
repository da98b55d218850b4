#!/bin/sh
# Follows README.md's "Try it" in an empty folder, and expects the output that it shows.
set -e

package=$(pwd)
folder=$(mktemp -d)
trap 'rm -rf "$folder"' EXIT

# Prints the README's nth block of code.
block() {
  awk -v n="$1" '/^```/ { fences += 1; next } fences == 2 * n - 1' "$package/README.md"
}

mkdir "$folder/user"
cd "$folder/user"
block 1 | sed 's#PATH/TO/crosswalk#"$1"#' | sh -es "$package"
block 2 > src/main.stet
block 3 | sh -e > ../printed
block 4 | diff - ../printed
