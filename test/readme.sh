#!/bin/sh
# Runs the README's machine just as it's written there, and checks that it prints what its comments say.
set -eu

mkdir -p tmp/readme
sed -n '/^## A small machine/,/^```$/p' README.md | sed '1,/^```stet$/d; $d; s|hobby/ternary|ternary|' \
  > tmp/readme/main.stet
sed -n 's|.*Console\.print(.*)  // ||p' tmp/readme/main.stet > tmp/readme/expected
test -s tmp/readme/expected
stet run tmp/readme/main.stet > tmp/readme/printed
diff tmp/readme/expected tmp/readme/printed
rm -r tmp/readme
