# What the scripts that try the package from outside share. They start at the project's top.
# The programs here end in .in, since they only build in a project that has added the package.
set -eu

package=$PWD
importers=$package/importers
work=$(mktemp -d)
trap 'rm -rf "$work"' EXIT

fail() {
  echo "wrong: $1" >&2
  exit 1
}

# Starts an empty project, and goes into it.
new_project() {
  mkdir -p "$work/$1/src"
  cd "$work/$1"
  head -n 1 "$package/package.stet" > package.stet
}

# Runs stet, and keeps what it printed for `said`.
run_stet() {
  stet "$@" > "$work/said" 2>&1 && status=0 || status=$?
  cat "$work/said"
  [ "$status" = 0 ] || fail "stet $1 exited with $status"
}

said() { grep -q "$1" "$work/said"; }
