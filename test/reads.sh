#!/bin/sh
# Holds reading every page of a large heap to its time limit, with AVX-512 and without it.
set -e
for flag in "" --no-avx512; do
  stet build bench/reads.stet $flag -o "tmp/reads$flag"
  "tmp/reads$flag"
done
