#!/bin/sh
# The README's second example can be released from a project of its own.
exec importers/release-example.sh 2
