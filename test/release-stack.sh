#!/bin/sh
# A program that stacks tiles can be released.
exec importers/release.sh importers/stack.stet.txt
