#!/bin/sh
# A program that plays and undoes moves can be released, even if its claims rest on the package's.
exec importers/release.sh importers/playing.stet.txt
