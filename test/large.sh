#!/bin/sh
# Describes a palace of 200 rooms, with 50 gaps among them, settles each, and walks its length.
# Then it keeps the palace, and comes back for a tour.
set -eu

describe() {
  echo "The w0 room was 10 by 40 feet."
  for i in $(seq 1 50); do
    echo "The n$i room was 10 by 10 feet, and lay east of the w$((i - 1)) room. It had a wardrobe."
    echo "The w$i room was 10 by 40 feet, and lay east of the n$i room. It had a piano."
    echo "The s$i room was 10 by 10 feet, east of the w$((i - 1)) room and west of the w$i room."
    echo "The p$i room was north of the n$i room."
  done
  for i in $(seq 1 50); do
    echo "go to the n$i room"
    echo "open the wardrobe"
    echo "The n$i room had a sofa."
  done
  echo "go to the w50 room"
  echo "go to the n50 room"
  echo "open the wardrobe"
}

describe | "$PROGRAM" > out
if grep -F "can't make" out; then exit 1; fi
test "$(grep -c "doesn't add up" out)" = 50
grep -q '^You pass through' out
grep -q '^You are in a room that was never there' out

describe | "$PROGRAM" palace.txt | cmp - out
echo "write to tour.txt" | "$PROGRAM" palace.txt > out
grep -q '^You are in a room that was never there' out
test "$(grep -c . tour.txt)" = 251
test "$(grep -o 'It had a piano' tour.txt | wc -l)" -eq 50

# Each sofa came too late for a secret room that already had three furnishings.
test "$(grep -c 'what it overheard' tour.txt)" = 50
if grep 'what it overheard' tour.txt | grep -q sofa; then exit 1; fi
