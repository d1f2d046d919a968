#!/bin/sh
# A program that keeps its tiles together can be released, even if its claims rest on the package's.
exec importers/release.sh importers/together.stet.txt
