#!/bin/sh
# Releases a program that adds the package by its folder, and relies on a claim. It has to prove
# that again, which takes over a minute.
. importers/helpers.sh

new_project relying
run_stet add "$package" local/outline
cp "$importers/emptied.stet.in" src/main.stet
run_stet release
said '^Proved' || fail "the program's claim wasn't proved"
[ "$(out/main)" = 0 ] || fail "the emptied outline's size"
