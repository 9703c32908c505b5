#!/bin/sh
# Holds each kind of build to the time limit on 512 MiB. A development build takes the same way as a
# processor without AVX-512, and would miss the limit if that way were given the code for rows.
. test/helpers.sh
run_each_build bench/large.stet --dev
