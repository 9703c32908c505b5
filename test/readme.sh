#!/bin/sh
# Checks that each of README.md's examples prints what's shown after it.
. test/helpers.sh

# Inside this project, the package is imported by its own name.
for example in 1 2; do
  readme_block stet $example | sed 's|^import local/pagepress|import pagepress|' > tmp/readme.stet
  stet build tmp/readme.stet --dev -o tmp/readme
  expect_readme_output $example tmp/readme
done

expect_readme_output 3 sh -c "$(readme_block sh 1)"
