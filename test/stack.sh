#!/bin/sh
# Checks README.md's limit on the stack that compress_into and decompress_into use, in each kind of
# build. The compiler adds up the frames of a C library's deepest call, and puts that in the header.
set -e
limit=5120
for flag in "" --no-avx512 --dev; do
  stet build --lib c tests/stack.stet $flag -o "tmp/stack$flag"
  used=$(sed -n 's/^#define stack_stet_own_stack //p' "tmp/stack$flag/stack.h")
  echo "stet build $flag: $used bytes of stack, and the limit is $limit"
  [ "$used" -le "$limit" ]
done
