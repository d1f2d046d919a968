#!/bin/sh
# A program that stacks tiles and compares two boards can be released.
exec importers/release.sh importers/two_boards.stet.txt
