#!/bin/sh
# Each of the README's examples can be released from a project of its own.
set -eu

examples=$(mktemp -d)
trap 'rm -rf "$examples"' EXIT
awk -v folder="$examples" '
  /^```stet$/ { file = folder "/" NR; next }
  /^```$/ { file = "" }
  file { print > file }
' README.md
importers/release.sh "$examples"/*
