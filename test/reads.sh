#!/bin/sh
# Holds reading every page of a large heap to its time limit, with AVX-512 and without it.
. test/helpers.sh
run_each_build bench/reads.stet
