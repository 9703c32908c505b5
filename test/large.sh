#!/bin/sh
# A .stet script would get a development build, which has no vector instructions.
set -e
stet build bench/large.stet -o tmp/large
tmp/large
