#!/bin/sh
# Keeps a house on a real disk, through a second sitting's attempt on it and a kill.
set -eu

mkfifo typing
: > out
"$PROGRAM" home.txt < typing > out &
first=$!
exec 3> typing
echo "The hall had a clock." >&3
for _ in $(seq 300); do
  if grep -qF '[1]' out; then break; fi
  sleep 0.1
done

if "$PROGRAM" home.txt < /dev/null 2> refusal; then exit 1; fi
grep -q 'in use by another sitting' refusal
kill -KILL "$first"
wait "$first" || true

mkdir gifts
printf 'recall\nwrite to gifts/../Tour.txt\nquit\nlook\n' | "$PROGRAM" home.txt > out
grep -qx 'Welcome back.' out
grep -qxF '[1] The hall had a clock.' out
test "$(grep -c '^You are in the hall' out)" = 1
test "$(cat Tour.txt)" = 'The hall is where the tour begins. The hall had a clock.'
