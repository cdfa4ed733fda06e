#!/bin/sh
# Runs the built program, $PROGRAM, on the conversation in README.md, and a little beyond it.
set -eu

expect_text() {
  grep -qF -- "$1" out || { echo "expected '$1', but got: $(cat out)"; exit 1; }
}

"$PROGRAM" > out <<'END'
The hall was long and narrow, with a grandfather clock and a walnut wardrobe.
On the left was the parlour, about fifteen by twelve feet. It had an upright piano.
The kitchen was at the end of the hall. There was an iron stove and a stuffed heron.
The dining room was between the kitchen and the parlour.
yes
look behind the wardrobe
This was the closet.
The parlour was east of the hall.
END
expect_text '[2] The parlour: west of the hall, about 15 by 12 feet.'
expect_text 'was the house a plain box'
expect_text 'A walnut piano that breathes out mothballs and snow.'
expect_text 'The secret room behind the walnut wardrobe draws back to make space for the closet.'
expect_text 'Which are you least sure of: 2 or 9?'
