#!/bin/sh
# A program can be released whichever calls it makes, even if its claims rest on the package's.
exec importers/release.sh importers/every_call.stet.txt
