#!/bin/sh
# A program can be released though its claim names a call that it never makes.
exec importers/release.sh importers/named_call.stet.txt
