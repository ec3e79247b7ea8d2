#!/bin/sh
# Stet doesn't give importers what's in a folder named proofs, nor any claim that names it. So only
# lemmas can go there. slow/publish.sh asks stet itself, but is too slow for the gate.
set -eu

term='^([a-z]+ )*(spec|const|type|data|table) '
hidden=$(find . -path ./tmp -prune -o -path '*/proofs/*.stet' -exec grep -qE "$term" {} \; -print)
if [ -n "$hidden" ]; then
  printf "wrong: importers aren't given the terms that these files define:\n%s\n" "$hidden" >&2
  exit 1
fi
