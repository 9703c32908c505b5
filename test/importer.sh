#!/bin/sh
# Adds the package to a new project and releases programs there, as a user would.
set -e
package=$PWD
folder=$(mktemp -d)
trap 'rm -rf "$folder"' EXIT

# Makes one of the programs in tests/ the project's own.
use_program() { sed 's|^import pagepress|import local/pagepress|' "$package/tests/$1" > src/main.stet; }

# Its proofs use every core, and test/large.sh may be timing itself.
release() { nice stet release --no-tests > release.log 2>&1 || { cat release.log; exit 1; }; }

stet new "$folder/example" tool empty
cd "$folder/example"
stet add "$package" local/pagepress

# README.md's example. A release proves the claims of the functions that ask about the processor,
# and if it can't, it still passes, but leaves out the code for AVX-512.
sed -n '/^```stet$/,/^```$/{/^```/!p;}' "$package/README.md" > src/main.stet
release
if grep 'has_vectors' release.log; then exit 1; fi
out/main | grep 'restored: true'

use_program strict.stet
release
out/main | grep -x '773 bytes for a page of 7s'
