#!/bin/sh
# A program with a memo of numbers can be released.
exec importers/release.sh importers/number_memo.stet.txt
