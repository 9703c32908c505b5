#!/bin/sh
# Checks README.md's two limits on the stack, in each kind of build. The compiler adds up the frames
# of a C library's deepest call, and puts that in the header.
. test/helpers.sh
page_limit=5120
store_limit=16384

# Takes a library's file, and its limit.
check() {
  name=$(basename "$1" .stet)
  for flag in "" --no-avx512 --dev; do
    stet build --lib c "$1" $flag -o "tmp/$name$flag"
    used=$(sed -n "s/^#define ${name}_stet_own_stack //p" "tmp/$name$flag/$name.h")
    echo "$name, by stet build $flag: $used bytes of stack, and the limit is $2"
    [ "$used" -le "$2" ]
  done
}

check tests/stack/page_calls.stet $page_limit

# Each caller of the store is a library of its own, since what the compiler inlines, and so the
# count, depends on what else is called.
for caller in tests/stack/store_*.stet; do check "$caller" $store_limit; done

# Users size their stacks by the figures that they're given, so those have to be the ones checked.
for limit in $page_limit $store_limit; do
  figure="$((limit / 1024)) KiB of stack"
  for file in README.md NOTES.md; do
    grep -q " $figure" $file || { echo "$file doesn't give the limit of $figure"; exit 1; }
  done
done
