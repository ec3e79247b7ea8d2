#!/bin/sh
# Releases README.md's example in another project, and expects the output that README.md gives. The
# example has no claims, so nothing is proved.
. importers/helpers.sh

# Prints README.md's first block in this language.
block() {
  awk -v start='```'"$1" 'is_inside && /^```$/ { exit } is_inside; $0 == start { is_inside = 1 }' \
    "$package/README.md"
}

new_project example
run_stet add "$package" local/outline
block stet > src/main.stet
run_stet release
if said '^Proved'; then fail "the release repeated the package's proof"; fi

out/main > printed
block text | diff - printed
