#!/bin/sh
# Uses the package from a new, empty program, as README.md tells a kernel builder to.
#
# The package's own proofs don't stand in for this. `stet add` leaves out proofs/found, and a
# builder has none of this machine's cache, so each proof has to be found again.
set -eu

package=$(cd "$(dirname "$0")/.." && pwd)
folder=$(mktemp -d)
trap 'rm -rf "$folder"' EXIT

# Runs a command, and shows what it printed only if it fails.
run() {
  echo "$*"
  "$@" > "$folder/log" 2>&1 || {
    status=$?
    cat "$folder/log"
    echo "FAILED: that exited with $status"
    exit 1
  }
}

# Goes to a new program that has the package, and an empty cache of its own.
start_kernel() {
  export STET_CACHE="$folder/$1.cache"
  run stet new "$folder/$1" tool empty
  cd "$folder/$1"
  run stet add "$package" kernel/signals
}

start_kernel example
run stet prove deps

echo passed
