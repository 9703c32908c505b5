#!/bin/sh
# Checks that README.md's store example prints what's shown.
. test/helpers.sh

readme_block stet 2 | sed 's|^import local/pagepress|import pagepress|' > tmp/readme.stet
stet build tmp/readme.stet --dev -o tmp/readme
tmp/readme > tmp/readme.txt
readme_block text 1 | diff - tmp/readme.txt
