#!/bin/sh
# A program can be released whichever calls it makes, even if its claims rest on the package's.
exec test/importers/release.sh test/importers/every_call.stet
