#!/bin/sh
# Gives damaged and unusual input to the optimized code, with AVX-512 and without it.
set -e
for flag in "" --no-avx512; do
  stet build tests/odd_input.stet $flag -o "tmp/odd_input$flag"
  "tmp/odd_input$flag"
done
