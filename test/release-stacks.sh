#!/bin/sh
# A program that stacks tiles can be released, and so can one that compares two boards.
exec test/importers/release.sh test/importers/stack.stet test/importers/two_boards.stet
