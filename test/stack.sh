#!/bin/sh
# Checks README.md's two limits on the stack, in each kind of build. The compiler adds up the frames
# of a C library's deepest call, and puts that in the header.
set -e
page_limit=5120
store_limit=16384

# Takes a library's file, and its limit.
check() {
  name=$(basename "$1" .stet)
  for flag in "" --no-avx512 --dev; do
    stet build --lib c "$1" $flag -o "tmp/$name$flag"
    used=$(sed -n "s/^#define ${name}_stet_own_stack //p" "tmp/$name$flag/$name.h")
    echo "$name, by stet build $flag: $used bytes of stack, and the limit is $2"
    [ "$used" -le "$2" ]
  done
}

# Takes a caller's name, parameters and body. Each caller is a library of its own, since what the
# compiler inlines, and so the count, depends on what else is called.
check_store_caller() {
  cat > "tmp/stack_$1.stet" <<END
import pagepress { Refused, Store }

export fn call($2) fails Refused {
  $3
}
END
  check "tmp/stack_$1.stet" $store_limit
}

mkdir -p tmp
check tests/stack.stet $page_limit

check_store_caller suspend 'edit store: Store, number: u32, heap: [u8]' \
  'store.suspend(number, heap)'
check_store_caller make_room 'edit store: Store, number: u32, heap: [u8]' \
  '_ = store.suspend_making_room(number, heap)'
check_store_caller resume 'edit store: Store, number: u32, edit heap: [u8]' \
  'store.resume(number, edit heap)'
check_store_caller read 'store: Store, number: u32, page_number: Int, edit page: [u8]' \
  'store.read_page(number, page_number, edit page)'
check_store_caller discard 'edit store: Store, number: u32' \
  'store.discard(number)'
check_store_caller make_and_suspend 'size: Int, number: u32, heap: [u8]' \
  'var store = Store(size); store.suspend(number, heap)'

# Users size their stacks by the figures that they're given, so those have to be the ones checked.
for limit in $page_limit $store_limit; do
  figure="$((limit / 1024)) KiB of stack"
  for file in README.md NOTES.md; do
    grep -q " $figure" $file || { echo "$file doesn't give the limit of $figure"; exit 1; }
  done
done
