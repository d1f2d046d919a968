#!/bin/sh
# A program can be released whatever type its memo holds.
exec importers/release.sh importers/any_memo.stet.txt
