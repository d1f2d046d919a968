#!/bin/sh
# A program with a memo can be released, whether that holds numbers or its own records.
exec test/importers/release.sh test/importers/number_memo.stet test/importers/record_memo.stet
