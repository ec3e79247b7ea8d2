#!/bin/sh
# Publishes a clean copy of what's committed. Run it from the project's top. It takes a few minutes.
set -eu

work=$(mktemp -d)
trap 'rm -rf "$work"' EXIT

fail() {
  echo "wrong: $1" >&2
  exit 1
}

git clone --quiet . "$work/outline"
cd "$work/outline"
stet publish "$work/releases" outline 1.0 2>&1 | tee "$work/said"
grep -q '^publish: passed' "$work/said" || fail "publishing failed"
if grep -q malformed-claim "$work/said"; then fail "a claim is malformed"; fi
grep -qF 'Programs that trust outline will assume its claims.' "$work/said" ||
  fail "the release doesn't offer its claims"
