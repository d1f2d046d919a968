#!/bin/sh
# A page can keep a board and a memo between clicks, and be released.
exec importers/release.sh importers/page
