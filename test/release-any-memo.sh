#!/bin/sh
# A program can be released whatever type its memo holds.
exec test/importers/release.sh test/importers/any_memo.stet
