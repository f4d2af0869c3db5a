#!/bin/sh
# Checking for pending signals takes a few word operations. No answer shows that, and timing is
# noisy, so this reads the machine code: it must be short, with no loop and no call.
set -eu

max_instructions=24
folder=$(mktemp -d)
trap 'rm -rf "$folder"' EXIT
stet build bench/probe.stet --listing --quiet -o "$folder/probe"

# A listing has a section for each loop and one for the rest, each with a count of instructions.
is_a_few_operations() {
  awk -v most="$max_instructions" '
    /^ *- [0-9,]+ instruction/ {
      sections++
      gsub(",", "", $2)
      if (previous != "Outside any loop" || $2 + 0 > most) is_slow = 1
    }
    /^ *- calls / { is_slow = 1 }
    { previous = $0 }
    END { exit is_slow || !sections }
  ' "$1"
}

stet asm check_one "$folder/probe" -v > "$folder/one"
stet asm check_each "$folder/probe" -v > "$folder/each"

if ! is_a_few_operations "$folder/one"; then
  echo "has_pending has a loop, a call or over $max_instructions instructions:"
  cat "$folder/one"
  exit 1
fi

if is_a_few_operations "$folder/each"; then
  echo "this script no longer sees a loop in a listing:"
  cat "$folder/each"
  exit 1
fi
