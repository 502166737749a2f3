#!/bin/sh
# Each Stet example in README.md is a whole program, which is released in another project, and
# prints what the comments beside its `Console.print` lines show.
set -eu
. test/support/caller.sh

count=$(grep -c '^```stet$' "$package/README.md")
for number in $(seq "$count"); do
  awk -v wanted="$number" '
    /^```/ { inside = $0 == "```stet" && ++seen == wanted; next }
    inside
  ' "$package/README.md" >src/main.stet

  expect_release
  expect_output "$(sed -n 's|.*Console\.print.*  // ||p' src/main.stet)"
done
