#!/bin/sh
# Releases README.md's example as a user would. That release proves the claims of the functions that
# ask about the processor, and if it can't, it still passes, but leaves out the code for AVX-512.
set -e
package=$PWD
folder=$(mktemp -d)
trap 'rm -rf "$folder"' EXIT

stet new "$folder/example" tool empty
cd "$folder/example"
stet add "$package" local/pagepress
sed -n '/^```stet$/,/^```$/{/^```/!p;}' "$package/README.md" > src/main.stet

# Its proofs use every core, and test/large.sh may be timing itself.
nice stet release --no-tests > release.log 2>&1 || { cat release.log; exit 1; }
if grep 'has_vectors' release.log; then exit 1; fi
out/main | grep 'restored: true'
