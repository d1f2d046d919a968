#!/bin/sh
# A program with a memo can be released, whether that holds numbers or its own records.
exec importers/release.sh importers/number_memo.stet.txt importers/record_memo.stet.txt
