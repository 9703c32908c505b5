#!/bin/sh
# Holds the store to its time limit at its real sizes, with AVX-512 and without it.
. test/helpers.sh
run_each_build bench/switches.stet
run_each_build bench/crowd.stet
run_each_build bench/largest_heap.stet
