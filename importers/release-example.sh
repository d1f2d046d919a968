#!/bin/sh
# Releases the README's example with this number, counting from 1.
set -eu

example=$(mktemp)
trap 'rm -f "$example"' EXIT
awk -v wanted="$1" '
  /^```stet$/ { is_inside = ++number == wanted; next }
  /^```$/ { is_inside = 0 }
  is_inside
' README.md > "$example"
importers/release.sh "$example"
