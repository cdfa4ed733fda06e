# Reviews

## 2027-01-08, at c065912
Tried with the built program:
- 20,000 random conversations, 2,000 of them also stopped and resumed. None panicked or took over 8
  seconds, and resuming changed no reply.
- 4,000 more that settle a secret room and go on with the house, and many sizes for the README's rooms.
- Odd sentences, names, sizes and numbers, clashes and their answers, tight houses of up to 24 rooms
  (6 seconds at worst), clashes in the 200-room house, and very long lines.
- A kept file cut short, replaced while in use, reached through a link, opened twice, and piped into or
  out of the program. Nothing that was answered was lost without a warning.

"The README house" is the first four lines of README.md's visit, and then `yes`.

### Bugs, worst first
**1. Measuring a room loses the settled furnishings next door.**
- Input: the README house, `look behind the stove in the kitchen`, "The dining room had a table.", "The
  kitchen was 12 by 10 feet." and `look behind the stove in the kitchen`.
- Right: "A stuffed stove no bigger than a thimble…" and "An iron heron with a small blue flame at its
  heart." are still there. It's a 12-foot slot behind the same stove, between the same two rooms, and
  nothing was doubted or claimed. So rule 20 of NOTES.md applies, and rule 7 is no excuse.
- Seen: one reply says both that the room "is gone, as if it had never been" and "You might look behind
  the iron stove in the kitchen". It has three other furnishings, from "A stove with a place laid on it
  for one more." on. `doubt 9` doesn't bring the two back. The same loss followed 49 of the 164 sizes
  that fitted, of those tried for the hall, the kitchen and the dining room.

**2. A doubted room stays, if a sentence about no room came after it.**
- Input: the README house, "Behind the wardrobe was a pantry.", "We were happy then.", `doubt 8`, `rooms`.
- Right: the pantry goes, and the cold air is behind the wardrobe again, as happens without "We were
  happy then." NOTES.md says "A sentence that's set aside claims no space, and a room goes when no
  trusted one mentions it", and doubting is README.md's cure for a misreading.
- Seen: `rooms` still lists the pantry. It has no door, and keeps the space behind the wardrobe.
- It also makes a room that was refused. After "The hall had a clock.", "The den was north of the
  hall." and "The study was north of the den and south of the hall." (set aside), "We were happy then."
  adds the study.

**3. Naming a secret room from inside can put you in another room.**
- Input: the README house, `look behind the wardrobe` and "This was the kitchen."
- Right: you're in the kitchen, as you're in the closet after "This was the closet."
- Seen: "The kitchen: west of the hall.", but the secret room "draws back to make space for the dining
  room", and "You find yourself in the dining room." `look` agrees that you're there.

**4. A secret room can show one furnishing twice.**
- Input: the README house, `look behind the wardrobe`, `doubt 1`, "The hall was long and narrow, with a
  grandfather clock and a tall walnut wardrobe.", `look`, `trust 1` and `look`.
- Right: three furnishings. NOTES.md says "A furnishing is one that the room already has if its words
  are the same."
- Seen: four, with "A walnut piano that breathes out mothballs and snow." both second and fourth.

### Known gaps, for the owner to decide
Each of these is as README.md or NOTES.md says, but could hurt a writer. The first three start from the
README house.
- **Furnishings go away after ordinary sentences, with no word of it.** NOTES.md's first open question
  isn't only about doubts and claims. After `look behind the wardrobe`, "The parlour had a fern." and
  "The hall was 30 by 6 feet.", the walnut piano is nowhere in the tour, though the secret room behind
  the clock lies beside both the hall and the parlour. In about one trial in nine, a found
  furnishing was away within three random sentences about the house.
- **What you wrote of a secret room doesn't follow it, though its furnishings do.** After `look behind
  the stove in the kitchen`, "I hid my diary here." and "The dining room had a sideboard.", `look` no
  longer reads the diary back, and the tour opens with "I hid my diary here.", in no room.
- **Writing about a furnishing can claim its room.** After `look behind the wardrobe`, "That was the
  walnut piano." makes a room of that name: "You find yourself in the walnut piano." `doubt 8` undoes it.
- **A near miss at saving still sounds like success.** `keep as my house.txt`, `keep as home.txt.` and
  `save home.txt` each answer "Kept with the hall." and make no file. These are the words that the last
  ticket objected to. `quit` does warn. `keep as ?` makes a file called `?`.
- **A kept file that has lost only its final line end, as in some editors, loses its whole last line.**
  The warning doesn't quote the line, and even `quit` then cuts it from the file.
