#!/bin/sh
# Holds each kind of build to the time limit on 512 MiB. A development build takes the same way as a
# processor without AVX-512, and would miss the limit if that way were given the code for rows.
set -e
for flag in "" --no-avx512 --dev; do
  stet build bench/large.stet $flag -o "tmp/large$flag"
  "tmp/large$flag"
done
