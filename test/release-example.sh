#!/bin/sh
# The README's example can be released from a project of its own.
set -eu

example=$(mktemp)
trap 'rm -f "$example"' EXIT
sed -n '/^```stet$/,/^```$/p' README.md | grep -v '^```' > "$example"
importers/release.sh "$example"
