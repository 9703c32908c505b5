#!/bin/sh
# Gives damaged and unusual input to the optimized code, with AVX-512 and without it.
. test/helpers.sh
run_each_build tests/odd_input.stet
