#!/bin/sh
# Releases README.md's first example in another project. It has no claims, so nothing is proved.
. importers/helpers.sh

new_project example
run_stet add "$package" local/outline
awk '/^```$/ { exit } is_inside; /^```stet$/ { is_inside = 1 }' "$package/README.md" > src/main.stet
run_stet release
if said '^Proved'; then fail "the release repeated the package's proof"; fi

out/main > printed
diff - printed <<'END'
1
1 new at row 2
1   net
2     http.stet
3 README.md
END
