#!/bin/sh
# Kernel builders copy README.md's examples, so this runs them as they're printed there, and then
# with other signals and other room on the stack.
set -eu

mkdir -p tmp
folder=$(mktemp -d tmp/readme_XXXXXX)
trap 'rm -rf "$folder"' EXIT

# Prints the README's Nth example.
example() {
  awk -v wanted="$1" '
    /^```/ { is_wanted = ($0 == "```stet" && ++count == wanted); next }
    is_wanted
  ' README.md | sed 's|^import kernel/signals|import signals|'
}

# Has an example take its sp and the signals to send as arguments. They're all handled but 1, and
# are blocked if 10 is. If main gets to its end with any still pending, it says so.
with_arguments() {
  sed -e 's/process.set_action(10, \(.*\))$/for n in 2..=64 { process.set_action(n, \1) catch _ {} }/' \
    -e 's/_ = process.send(10)$/for n in sent() { _ = process.send(n) }/' \
    -e 's/SignalSet.of(\[10\])/SignalSet.of(sent()).plus(10)/' \
    -e 's/sp: 0x7200/sp: u64(numbers()[0])/' \
    -e 's/List.filled(512,/List.filled(max(512, numbers()[0] - 0x7000),/' |
    awk '
      /^fn main/ { is_in_main = 1 }
      is_in_main && /^}/ {
        print "  process.set_mask(thread, signals.SignalSet {})"
        print "  if process.has_pending(thread) { Console.print(\"a signal is left\") }"
        is_in_main = 0
      }
      { print }
    '
  echo 'fn numbers() -> List<Int> { Env.args().filter_map(arg => arg.to_int()) }'
  echo 'fn sent() -> List<signals.Signal> { numbers()[1..].map(n => signals.Signal(n)) }'
}

build() {
  cat > "$folder/$1.stet"
  stet build "$folder/$1.stet" --dev --quiet -o "$folder/$1"
}

example 1 | build first
example 2 | build overflow
example 3 | build sigsuspend
example 1 | with_arguments | build first_with
example 3 | with_arguments | build sigsuspend_with

# Compares what a command prints with the other arguments, which are a line or more each.
prints() {
  command=$1
  shift
  printf '%s\n' "$@" | grep . > "$folder/expected"
  "$folder"/$command > "$folder/printed" 2>&1 || echo "exit code $?" >> "$folder/printed"
  diff "$folder/expected" "$folder/printed" || {
    echo "FAILED: $command"
    exit 1
  }
}

# Prints what the first example should say as it runs a handler for each argument.
runs() {
  for _ in "$@"; do echo 'run from 2000'; done
}

call_fails='the call returns -4'
sigsuspend_fails='sigsuspend returns -4, with 10 blocked: true'
no_room_for='the process ends, as the stack has no room for the frame of signal'
usual_sp=$((0x7200))

prints first "$(runs 10)" "$call_fails"
prints overflow 'handle a fault at 6fe8, with sp 5140'
prints sigsuspend "$sigsuspend_fails"

prints "first_with $usual_sp 10 12" "$(runs 10 12)" "$call_fails"
prints "sigsuspend_with $usual_sp 10 12" "$sigsuspend_fails"
prints "first_with $usual_sp 10 12 14" "$(runs 10 12 14)" "$call_fails"
prints "sigsuspend_with $usual_sp 10 12 14" "$sigsuspend_fails"
prints "first_with $((0x7010)) 10" "$no_room_for 10"
prints "sigsuspend_with $((0x7010)) 10" "$no_room_for 10"

# Prints this many signals with handlers. Queued ones may repeat, as each send of those is handled.
draw_signals() {
  awk -v count="$1" 'BEGIN {
    srand(count)
    is_taken[9] = is_taken[19] = 1
    while (drawn < count) {
      signal = 2 + int(rand() * 63)
      if (is_taken[signal]) continue
      is_taken[signal] = signal < 32
      printf "%d ", signal
      drawn++
    }
  }'
}

# However many signals come, each handler runs and returns, and the call fails. If none is entered,
# the call goes on waiting. 1 has no handler, so it's no frame to return from.
ample_sp=$((0x7000 + 192 * 64))
prints "first_with $ample_sp" 'the call still waits'
prints "first_with $ample_sp 1" 'signal 1 has no handler' 'the call still waits'
prints "sigsuspend_with $ample_sp" 'sigsuspend still waits'
prints "sigsuspend_with $ample_sp 1" 'act on 1' 'sigsuspend still waits'
for count in $(seq 1 60); do
  sent=$(draw_signals "$count")
  prints "first_with $ample_sp $sent" "$(runs $sent)" "$call_fails"
  prints "first_with $ample_sp 1 $sent" 'signal 1 has no handler' "$(runs $sent)" "$call_fails"

  # The last return blocks them all again, so a repeat runs only inside another signal's handler.
  once_each=$(printf '%s\n' $sent | sort -u)
  prints "sigsuspend_with $ample_sp $once_each" "$sigsuspend_fails"
  prints "sigsuspend_with $ample_sp 1 $once_each" 'act on 1' "$sigsuspend_fails"
done

# Room for one frame is enough for any number of signals, and only less ends the process. The sizes
# are either side of one, two and three frames.
for count in $(seq 1 12) 60; do
  sent=$(draw_signals "$count" | tr ' ' '\n' | sort -nu)
  lowest=$(echo "$sent" | head -n 1)
  for room in 0 183 184 375 376 567 568; do
    sp=$((0x7000 + room))
    if [ "$room" -lt 184 ]; then
      prints "first_with $sp $sent" "$no_room_for $lowest"
      prints "sigsuspend_with $sp $sent" "$no_room_for $lowest"
      continue
    fi

    # If none can nest in sigsuspend's first handler, its return blocks the rest again.
    left=$([ "$room" -ge 376 ] || [ "$sent" = "$lowest" ] || echo 'a signal is left')
    prints "first_with $sp $sent" "$(runs $sent)" "$call_fails"
    prints "sigsuspend_with $sp $sent" "$sigsuspend_fails" "$left"
  done
done
