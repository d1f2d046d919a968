#!/bin/sh
# A program that compares positions can be released, even if its claims rest on the package's.
exec importers/release.sh importers/comparing.stet.txt
