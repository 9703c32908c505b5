# What the scripts share. It has no #! line, so `stet test --scripts` doesn't run it.
set -e
package=$PWD
mkdir -p tmp

# Builds a program and runs it: with AVX-512, without it, and then with each flag after its file. A
# .stet script would only get a development build, which has no vector instructions.
run_each_build() {
  program=$1
  shift
  for flag in "" --no-avx512 "$@"; do
    built=tmp/$(basename "$program" .stet)$flag
    stet build "$program" $flag -o "$built"
    "$built"
  done
}

# Prints one of README.md's fenced blocks, given its language and its place among those.
readme_block() {
  awk -v fence="\`\`\`$1" -v wanted="$2" \
    '/^```/ { inside = $0 == fence && ++count == wanted; next } inside' "$package/README.md"
}

# Takes an example's place in README.md, and a command that has to print what's shown for it.
expect_readme_output() {
  shown=$(readme_block text "$1")
  shift
  "$@" > tmp/printed.txt
  echo "$shown" | diff - tmp/printed.txt
}
