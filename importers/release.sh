#!/bin/sh
# Releases each program that it's given as a user would: in a new project that has only what
# `stet add` gives it, and with an empty cache. Run it from the package's folder. The programs here
# are .txt files so that stet doesn't take them for the package's own.
#
# A file is a tool, whose release and plain build both have to print the comments that end its
# `Console.print` lines. The folders page/ and server/ have tests, which their releases run.
#
# No proof may take a long search, which stet would save in proofs/found/. The search differs from
# one program to the next, so a proof that only just passes here will fail for someone. Give it a
# step, with a comment so that `stet prove --prune` keeps it.
set -eu

package=$PWD
work=$(mktemp -d)
trap 'rm -rf "$work"' EXIT

# Copies a folder's files to another, without their .txt.
copy_files() {
  for file in "$1"/*.txt; do cp "$file" "$2/$(basename "$file" .txt)"; done
}

release() (
  echo "releasing $1"
  folder=$(mktemp -d "$work/XXXXXX")
  export STET_CACHE="$folder/cache"
  case $1 in
    */page) stet new "$folder/game" web > /dev/null; copy_files "$1" "$folder/game/site/src" ;;
    */server) stet new "$folder/game" server empty > /dev/null; copy_files "$1" "$folder/game/src" ;;
    *) stet new "$folder/game" tool empty > /dev/null; cp "$1" "$folder/game/src/main.stet" ;;
  esac

  cd "$folder/game"
  stet add "$package" games/hextable > /dev/null
  stet release
  if [ -e proofs/found ]; then
    echo "these proofs took a long search:" $(ls proofs/found)
    exit 1
  fi

  if [ -d "$package/$1" ]; then exit 0; fi
  stet build
  sed -n 's|^ *Console\.print(.*) *// ||p' src/main.stet > ../expected
  for program in out/main tmp/main; do
    "$program" > ../printed
    diff ../expected ../printed
  done
)

for source in "$@"; do release "$source"; done
