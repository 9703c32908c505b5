#!/bin/sh
# Adds the package to a new project and builds programs there, as a user would.
. test/helpers.sh
folder=$(mktemp -d)
trap 'rm -rf "$folder"' EXIT

# Makes one of the programs in tests/ the project's own.
use_program() {
  sed 's|^import pagepress|import local/pagepress|' "$package/tests/$1" > src/main.stet
}

# Its proofs use every core, and test/large.sh may be timing itself.
release() { nice stet release --no-tests > release.log 2>&1 || { cat release.log; exit 1; }; }

stet new "$folder/example" tool empty
cd "$folder/example"
mkdir -p tmp
stet add "$package" local/pagepress

# Releases one of README.md's examples. A release proves the claims of the functions that ask about
# the processor, and if it can't, it still passes, but leaves out the code for AVX-512.
release_example() {
  readme_block stet "$1" > src/main.stet
  release
  if grep 'has_vectors' release.log; then exit 1; fi

  # This instruction counts a row's leading zeros, which only the code for AVX-512 does.
  if [ "$(uname -m)" = x86_64 ]; then
    objdump -d out/main | awk '/>:$/ { name = $2 } /vplzcntd/ { print name }' > by_rows.txt
    for name in packer.pack unpacker.unpack; do
      grep -qF "<$name#" by_rows.txt || { echo "$name has lost its code for AVX-512"; exit 1; }
    done
  fi
}

for example in 1 2; do
  release_example $example
  expect_readme_output $example out/main
done

use_program strict.stet
release
out/main | grep -x '773 bytes for a page of 7s'
out/main | grep -x '1280 of 64512 bytes for a heap of 7s, with 0 discarded'

# A user's plain build goes a word at a time even with AVX-512, so it's machine code that no other
# script runs. Nor does any other run a release.
use_program odd_input.stet
cp "$package/tests/pages.stet" "$package/tests/plain.stet" src
nice stet build
tmp/main
release
out/main
