#!/bin/sh
# A program that stacks tiles can be released, and so can one that compares two boards.
exec importers/release.sh importers/stack.stet.txt importers/two_boards.stet.txt
