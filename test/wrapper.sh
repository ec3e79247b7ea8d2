#!/bin/sh
# Releases a library that wraps an outline, and reads its changes from Python and from Rust.
. importers/helpers.sh

new_project wrapper
run_stet add "$package" local/outline
cp "$importers/names.stet.in" names.stet
cp -R "$importers/hosts" .
for language in python rust c js; do
  run_stet release names.stet --lib "$language" -o "dist/$language"
done

python3 -m zipfile -e dist/python/*.whl dist/site-packages
PYTHONPATH=dist/site-packages python3 hosts/host.py

if ! cargo --version; then
  echo "the Rust host needs cargo" > "$SKIP_FILE"
  exit 0
fi
cargo run --offline --quiet --manifest-path hosts/Cargo.toml
