#!/bin/sh
# A program that looks at cells can be released, even if its claims rest on the package's.
exec importers/release.sh importers/looking.stet.txt
