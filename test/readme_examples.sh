#!/bin/sh
# Kernel builders copy README.md's examples, so this runs them as they're printed there, and then
# with other signals and other room on the stack.
set -eu

readme=README.md
. test/readme_functions.sh

mkdir -p tmp
folder=$(mktemp -d tmp/readme_XXXXXX)
trap 'rm -rf "$folder"' EXIT

build() {
  sed 's|^import kernel/signals|import signals|' > "$folder/$1.stet"
  stet build "$folder/$1.stet" --dev --quiet -o "$folder/$1"
}

# Compares what a command prints with the other arguments, which are a line or more each.
prints() {
  command=$1
  shift
  printf '%s\n' "$@" | grep . > "$folder/expected"
  "$folder"/$command > "$folder/printed" 2>&1 || echo "exit code $?" >> "$folder/printed"
  diff "$folder/expected" "$folder/printed" || {
    echo "FAILED: $command"
    exit 1
  }
}

for name in $examples; do
  example "$name" | build "$name"
  prints "$name" "$(example_output "$name")"
done

# Prints an example with another main, which takes the bytes of room below sp and the signals to
# send. They're all handled but 1. The lines on standard input send them and begin the wait.
with_arguments() {
  example "$1" | without_main
  cat <<END
fn main() {
  numbers = Env.args().filter_map(arg => arg.to_int())
  (room, sent) = (numbers[0], numbers[1..].map(number => signals.Signal(number)))
  var process = Process(queue_capacity: 64)
  handler = Handler { entry: 0x2000, return_address: 0x3000 }
  for signal in 2..=64 { process.set_action(signal, :handle(handler)) catch _ {} }
  stack = Stack { base: 0x7000, bytes: List.filled(max(512, room), u8(0)) }
  thread = process.add_thread(Registers { pc: 0x1004, sp: 0x7000 + u64(room) }, stack)
$(cat)
  process.set_mask(thread, signals.SignalSet {})
  if process.has_pending(thread) { Console.print("a signal is left") }
}
END
}

with_arguments first <<END | build first_with
  process.begin_call(thread, Call { address: 0x1000 })
  for signal in sent { _ = process.send(signal) }
  deliver_signals(edit process, thread)
END

with_arguments sigsuspend <<END | build sigsuspend_with
  blocked = signals.SignalSet.of(sent).plus(10)
  process.set_mask(thread, blocked)
  for signal in sent { _ = process.send(signal) }
  sigsuspend(edit process, thread, signals.SignalSet {})
  if process.call(thread) is none and process.mask(thread) != blocked {
    Console.print("the thread's mask didn't come back")
  }
END

# The same as `prints`, where both examples should print the same for these arguments.
both_print() {
  arguments=$1
  shift
  prints "first_with $arguments" "$@"
  prints "sigsuspend_with $arguments" "$@"
}

# Prints what the examples should say as they run a handler for each argument.
runs() {
  for _ in "$@"; do echo 'run from 2000'; done
}

call_fails='the call returns -4'
call_waits='the call still waits'
no_handler='signal 1 has no handler'
no_room_for='the process ends, as the stack has no room for the frame of signal'
one_is_left='a signal is left'

both_print '512 10 12' "$(runs 10 12)" "$call_fails"
both_print '512 10 12 14' "$(runs 10 12 14)" "$call_fails"
both_print '16 10' "$no_room_for 10" "$one_is_left"

# Prints this many signals with handlers. Queued ones may repeat, as each send of those is handled.
draw_signals() {
  awk -v count="$1" 'BEGIN {
    srand(count)
    is_taken[9] = is_taken[19] = 1
    while (drawn < count) {
      signal = 2 + int(rand() * 63)
      if (is_taken[signal]) continue
      is_taken[signal] = signal < 32
      printf "%d ", signal
      drawn++
    }
  }'
}

# However many signals come, each handler runs and returns, and the call fails. If none is entered,
# the call goes on waiting. 1 has no handler, so it's no frame to return from.
ample=$((192 * 64))
both_print "$ample" "$call_waits"
both_print "$ample 1" "$no_handler" "$call_waits"
for count in $(seq 1 60); do
  sent=$(draw_signals "$count")
  prints "first_with $ample $sent" "$(runs $sent)" "$call_fails"
  prints "first_with $ample 1 $sent" "$no_handler" "$(runs $sent)" "$call_fails"

  # The last return blocks them all again, so a repeat runs only inside another signal's handler.
  once_each=$(printf '%s\n' $sent | sort -u)
  prints "sigsuspend_with $ample $once_each" "$(runs $once_each)" "$call_fails"
  prints "sigsuspend_with $ample 1 $once_each" "$no_handler" "$(runs $once_each)" "$call_fails"
done

# Room for one frame is enough for any number of signals, and only less ends the process. The sizes
# are either side of one, two and three frames.
for count in $(seq 1 12) 60; do
  sent=$(draw_signals "$count" | tr ' ' '\n' | sort -nu)
  lowest=$(echo "$sent" | head -n 1)
  for room in 0 183 184 375 376 567 568; do
    if [ "$room" -lt 184 ]; then
      both_print "$room $sent" "$no_room_for $lowest" "$one_is_left"
    elif [ "$room" -ge 376 ] || [ "$sent" = "$lowest" ]; then
      both_print "$room $sent" "$(runs $sent)" "$call_fails"
    else
      # None can nest in sigsuspend's first handler, and its return blocks the rest again.
      prints "first_with $room $sent" "$(runs $sent)" "$call_fails"
      prints "sigsuspend_with $room $sent" "$(runs $lowest)" "$call_fails" "$one_is_left"
    fi
  done
done
