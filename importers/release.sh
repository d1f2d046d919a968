#!/bin/sh
# Releases a program from a new project of its own. Run it from the package's folder. The programs
# here are .txt files so that stet doesn't take them for the package's own.
#
# A file is a tool, whose release and plain build both have to print the comments that end its
# `Console.print` lines. The folders page/ and server/ have tests, which their releases run.
set -eu
. importers/project.sh

source=$(realpath "$1")

# Copies the source folder's files to another, without their .txt.
copy_files_to() {
  for file in "$source"/*.txt; do cp "$file" "$1/$(basename "$file" .txt)"; done
}

case $source in
  */page) enter_new_project web; copy_files_to site/src ;;
  */server) enter_new_project server empty; copy_files_to src ;;
  *) enter_new_project tool empty; cp "$source" src/main.stet ;;
esac

release_without_long_search
if [ -d "$source" ]; then exit 0; fi

stet build
sed -n 's|^ *Console\.print(.*) *// ||p' src/main.stet > ../expected
for program in out/main tmp/main; do
  "$program" > ../printed
  diff ../expected ../printed
done
