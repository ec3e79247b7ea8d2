#!/bin/sh
# Publishes a clean copy of what's committed, and releases a program that trusts it. This takes a
# few minutes.
. importers/helpers.sh

git clone --quiet . "$work/outline"
cd "$work/outline"
run_stet publish "$work/releases" outline 1.0
if said malformed-claim; then fail "a claim is malformed"; fi
said 'Programs that trust outline will assume its claims\.' || fail "the claims aren't offered"

new_project trusting
echo "source local $work/releases" >> package.stet
run_stet add local/outline 1.0
sed '/^package /s/$/ trusted/' package.stet > trusted && mv trusted package.stet
cp "$importers/every_call.stet.in" src/main.stet
run_stet release
said "^Proved  *$(grep -c '^  claim ' src/main.stet) claims," ||
  fail "a program that trusts the package proved more than its own claims"
