#!/bin/sh
# Runs each of the README's examples just as it's written there, and checks that it prints what its
# comments say. Those are the comment at the end of a `Console.print` line, and any right below it.
set -eu

examples=$(grep -c '^```stet$' README.md)
mkdir -p tmp/readme
for example in $(seq "$examples"); do
  awk -v wanted="$example" '
    /^```/ { is_inside = $0 == "```stet" && ++count == wanted; next }
    is_inside { sub("hobby/ternary", "ternary"); print }
  ' README.md > tmp/readme/main.stet

  awk '
    /Console\.print/ { is_output = 1; if (sub(/.*\)  \/\/ /, "")) print; next }
    is_output && sub(/^ *\/\/ /, "") { print; next }
    { is_output = 0 }
  ' tmp/readme/main.stet > tmp/readme/expected

  test -s tmp/readme/expected
  stet run tmp/readme/main.stet > tmp/readme/printed
  diff tmp/readme/expected tmp/readme/printed
done

rm -r tmp/readme
