#!/bin/sh
# A server can keep boards in its shared state, and be released.
exec importers/release.sh importers/server
