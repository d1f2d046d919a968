#!/bin/sh
# A program with a memo of its own records can be released.
exec importers/release.sh importers/record_memo.stet.txt
