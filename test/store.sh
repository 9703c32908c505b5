#!/bin/sh
# Holds the store to its time limit at its real sizes, with AVX-512 and without it.
set -e
for flag in "" --no-avx512; do
  stet build bench/switches.stet $flag -o "tmp/switches$flag"
  "tmp/switches$flag"
done
