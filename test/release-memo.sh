#!/bin/sh
# A program whose memos follow a game can be released.
exec importers/release.sh importers/memo.stet.txt
