#!/bin/sh
# Checks the bytes that the optimized code writes and restores, with AVX-512 and without it. A .stet
# script would get a development build, which has no vector instructions.
set -e
for flag in "" --no-avx512; do
  stet build bench/day.stet $flag -o "tmp/day$flag"
  "tmp/day$flag"
done
