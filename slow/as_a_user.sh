#!/bin/sh
# Uses the package from a new, empty program, as README.md tells a kernel builder to.
#
# The package's own proofs don't stand in for this. `stet add` leaves out proofs/found, and a
# builder has none of this machine's cache, so each proof has to be found again.
set -eu

package=$(cd "$(dirname "$0")/.." && pwd)
readme=$package/README.md
. "$package/test/readme_functions.sh"

folder=$(mktemp -d)
trap 'rm -rf "$folder"' EXIT

# Runs a command, and shows what it printed only if it fails.
run() {
  echo "$*"
  "$@" > "$folder/log" 2>&1 || {
    status=$?
    cat "$folder/log"
    echo "FAILED: that exited with $status"
    exit 1
  }
}

# Goes back to just after the package was added, cache and all, so that a release can't lean on what
# `stet prove deps` or another release has proved.
start_over() {
  cd "$folder"
  rm -rf user
  cp -Rp just_added user
  cd user/kernel
}

# Releases the program, and compares what it prints with the arguments, a line or more each.
release_prints() {
  run stet release
  run out/main
  printf '%s\n' "$@" | diff - "$folder/log" || {
    echo "FAILED: the released program printed something else"
    exit 1
  }
}

# A call that's added to the package has to be added to every_call.stet.
for name in $(cat "$package/signals.stet" "$package"/process/*.stet "$package"/core/*.stet |
  sed -nE 's/^pub (inline |simd )?fn (Process|SignalSet|Call)\.([a-z_0-9]+).*/\3/p'); do
  [ "$name" = new ] || grep -qF ".$name(" "$package/slow/every_call.stet" || {
    echo "FAILED: slow/every_call.stet doesn't call $name"
    exit 1
  }
done

export STET_CACHE="$folder/user/cache"
mkdir "$folder/user"
cd "$folder/user"
run stet new kernel tool empty
cd kernel
run stet add "$package" kernel/signals
cp -Rp "$folder/user" "$folder/just_added"

run stet prove deps

for name in $examples; do
  echo "README.md's example called $name:"
  start_over
  example "$name" > src/main.stet
  release_prints "$(example_output "$name")"
done

echo "A program that makes every call:"
start_over
sed 's|^import signals|import kernel/signals|' "$package/slow/every_call.stet" > src/main.stet
release_prints \
  "signal 31 can't be ignored or handled" \
  "31 is left to the kernel: true" \
  "the lowest that's open is 19" \
  "the process already holds its queue_capacity of queued signals" \
  "it's woken: true" \
  "the stack has no room for the frame of signal 40" \
  "the handler gets 7" \
  "there's no signal frame at 0x7200" \
  "the call restarts: true" \
  "the call is over: true" \
  "a fault is fatal(blocked)" \
  "it's on the alternate stack: true" \
  "the thread is on its alternate stack" \
  "the alternate stack is gone: true" \
  "the thread is there: false"

echo passed
