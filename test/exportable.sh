#!/bin/sh
# Each public type is plain data that a wrapper can take and return in any language, unless it's
# listed here. The types come from `stet doc`, so a new one is checked too.
. importers/helpers.sh

opaque='Outline|NodeId'
holds_id='Place|Row|Filtered|Inserted'

run_stet doc outline.stet --quiet > /dev/null
types=$(sed -nE 's/^pub (type|data) ([A-Za-z0-9]+)(<)?.*/\2\3/p' "$work/said" |
  grep -vE "^($opaque|$holds_id)<?$" | sed 's/<$/<Text>/' | sort -u)

new_project exporting
run_stet add "$package" local/outline
echo 'import local/outline' > every_type.stet
count=0
for type in $types; do
  count=$((count + 1))
  echo "export fn pass_$count(take value: outline.$type) -> outline.$type { value }"
done | tee -a every_type.stet
grep -q 'outline\.Change ' every_type.stet || fail "the public types weren't found"

run_stet check every_type.stet --lib c,go,js,kotlin,python,rust,swift,wasm
