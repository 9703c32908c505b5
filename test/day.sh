#!/bin/sh
# Checks the bytes that the optimized code writes and restores, with AVX-512 and without it.
. test/helpers.sh
run_each_build bench/day.stet
