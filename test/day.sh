#!/bin/sh
# A .stet script would get a development build, which has no vector instructions.
set -e
stet build bench/day.stet -o tmp/day
tmp/day
