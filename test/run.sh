#!/bin/sh
# Runs the built program, $PROGRAM, on a short conversation.
set -eu

expect_text() {
  grep -qF -- "$1" out || { echo "expected '$1', but got: $(cat out)"; exit 1; }
}

"$PROGRAM" > out <<'END'
The kitchen was north of the hall.
The hall was north of the kitchen.
END
expect_text '[1] The kitchen: north of the hall.'
expect_text 'Which are you least sure of: 1 or 2?'
