#!/bin/sh
# Checks that README.md's store example prints what's shown.
set -e

# Prints one of README.md's fenced blocks, given its language and its place among those.
readme_block() {
  awk -v fence="\`\`\`$1" -v wanted="$2" \
    '/^```/ { inside = $0 == fence && ++count == wanted; next } inside' README.md
}

mkdir -p tmp
readme_block stet 2 | sed 's|^import local/pagepress|import pagepress|' > tmp/readme.stet
stet build tmp/readme.stet --dev -o tmp/readme
tmp/readme > tmp/readme.txt
readme_block text 1 | diff - tmp/readme.txt
