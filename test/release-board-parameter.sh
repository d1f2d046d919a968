#!/bin/sh
# A program that only has a board as a parameter can be released, though its claims name calls.
exec importers/release.sh importers/board_parameter.stet.txt
