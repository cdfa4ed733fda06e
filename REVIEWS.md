# Reviews

## 2027-01-08, at c065912
Tried with the built program:
- 20,000 random conversations, 2,000 of them also stopped and resumed. None panicked or took over 8
  seconds, and resuming changed no reply.
- 4,000 more that settle a secret room and go on with the house, and many sizes for the README's rooms.
- Odd sentences, names, sizes and numbers, clashes and their answers, tight houses of up to 24 rooms
  (6 seconds at worst), clashes in the 200-room house, and very long lines.
- A kept file cut short, replaced while in use, reached through a link, opened twice, and piped into or
  out of the program. Nothing that was answered was lost without a warning.

"The README house" is the first four lines of README.md's visit, and then `yes`.

### Bugs, worst first
**1. Measuring a room loses the settled furnishings next door.**
- Input: the README house, `look behind the stove in the kitchen`, "The dining room had a table.", "The
  kitchen was 12 by 10 feet." and `look behind the stove in the kitchen`.
- Right: "A stuffed stove no bigger than a thimble…" and "An iron heron with a small blue flame at its
  heart." are still there. It's a 12-foot slot behind the same stove, between the same two rooms, and
  nothing was doubted or claimed. So rule 20 of NOTES.md applies, and rule 7 is no excuse.
- Seen: one reply says both that the room "is gone, as if it had never been" and "You might look behind
  the iron stove in the kitchen". It has three other furnishings, from "A stove with a place laid on it
  for one more." on. `doubt 9` doesn't bring the two back. The same loss followed 49 of the 164 sizes
  that fitted, of those tried for the hall, the kitchen and the dining room.

**2. A doubted room stays, if a sentence about no room came after it.**
- Input: the README house, "Behind the wardrobe was a pantry.", "We were happy then.", `doubt 8`, `rooms`.
- Right: the pantry goes, and the cold air is behind the wardrobe again, as happens without "We were
  happy then." NOTES.md says "A sentence that's set aside claims no space, and a room goes when no
  trusted one mentions it", and doubting is README.md's cure for a misreading.
- Seen: `rooms` still lists the pantry. It has no door, and keeps the space behind the wardrobe.
- It also makes a room that was refused. After "The hall had a clock.", "The den was north of the
  hall." and "The study was north of the den and south of the hall." (set aside), "We were happy then."
  adds the study.

**3. Naming a secret room from inside can put you in another room.**
- Input: the README house, `look behind the wardrobe` and "This was the kitchen."
- Right: you're in the kitchen, as you're in the closet after "This was the closet."
- Seen: "The kitchen: west of the hall.", but the secret room "draws back to make space for the dining
  room", and "You find yourself in the dining room." `look` agrees that you're there.

**4. A secret room can show one furnishing twice.**
- Input: the README house, `look behind the wardrobe`, `doubt 1`, "The hall was long and narrow, with a
  grandfather clock and a tall walnut wardrobe.", `look`, `trust 1` and `look`.
- Right: three furnishings. NOTES.md says "A furnishing is one that the room already has if its words
  are the same."
- Seen: four, with "A walnut piano that breathes out mothballs and snow." both second and fourth.

### Known gaps, for the owner to decide
Each of these is as README.md or NOTES.md says, but could hurt a writer. The first three start from the
README house.
- **Furnishings go away after ordinary sentences, with no word of it.** NOTES.md's first open question
  isn't only about doubts and claims. After `look behind the wardrobe`, "The parlour had a fern." and
  "The hall was 30 by 6 feet.", the walnut piano is nowhere in the tour, though the secret room behind
  the clock lies beside both the hall and the parlour. In about one trial in nine, a found
  furnishing was away within three random sentences about the house.
- **What you wrote of a secret room doesn't follow it, though its furnishings do.** After `look behind
  the stove in the kitchen`, "I hid my diary here." and "The dining room had a sideboard.", `look` no
  longer reads the diary back, and the tour opens with "I hid my diary here.", in no room.
- **Writing about a furnishing can claim its room.** After `look behind the wardrobe`, "That was the
  walnut piano." makes a room of that name: "You find yourself in the walnut piano." `doubt 8` undoes it.
- **A near miss at saving still sounds like success.** `keep as my house.txt`, `keep as home.txt.` and
  `save home.txt` each answer "Kept with the hall." and make no file. These are the words that the last
  ticket objected to. `quit` does warn. `keep as ?` makes a file called `?`.
- **A kept file that has lost only its final line end, as in some editors, loses its whole last line.**
  The warning doesn't quote the line, and even `quit` then cuts it from the file.

## 2027-01-08, at 58c44c0
The code is the same as in the review above, whose bugs aren't repeated here. Tried with the built program:
- About 130 everyday memories, each added to a two-floor house, and about 140 short conversations on
  owners, doors, stairs, sizes, claims, walking and answering questions. Bugs 1 to 7 came from these.
- 5,000 houses of two or three floors, drawn from a known plan and told in shuffled order. Once each
  room's floor was given, no true sentence was refused. Without that, 158 of 1,000 had one refused. The
  eight of those that I read were under the rule that a room is never guessed to be upstairs.
- The hints for some 80 oddly named pieces of furniture. Each could be typed back, and claimed by.
- A tower of 151 floors, 1,500 things in one room, walls of 10,000 feet, more rooms than fit round a
  hall, CRLF and a byte order mark. Nothing panicked, and no conversation took over 7 seconds.

### Bugs, worst first
No words are lost in these, and the reply shows the misreading. But each changes the house in a way that
the sentence doesn't say, or refuses a true one. README.md's "not all of English" may excuse the later ones.

**1. The writer's own room is merged with someone else's.**
- Input: "The hall had a clock.", "Mum's dressing room was east of the hall.", "My dressing room had a
  mirror." and `rooms`.
- Right: two dressing rooms, by rule 8 of NOTES.md and README.md's "different people have different rooms".
- Seen: "Mum's dressing room: with the mirror.", and there's no other. Likewise "my den" is Tom's den and
  "my bathroom" is Tom's bathroom, and giving mine another side is asked about as a clash.

**2. A room's furniture goes into a closet that's listed before it.**
- Input: "The hall had a clock.", "My bedroom was east of the hall.", "My bedroom had a closet, a bed and
  a desk.", `go to my bedroom` and `examine the bed`.
- Right: the bed and the desk are in the bedroom, which is what had them.
- Seen: "The closet: with the bed and the desk.", and then "You remember the bed in the closet, not here."
  So it is with "The kitchen had a pantry and a stove." and "The bathroom had a toilet and a bath."

**3. A door behind the wardrobe comes out of another room, and claims nothing.**
- Input: the README house, and "Behind the wardrobe was a door to the pantry."
- Right: the pantry opens off the hall, and the secret room gives way (SPEC.md, and rule 3), as it does
  for "Behind the wardrobe was a pantry."
- Seen: "The pantry: next to the dining room." The hall has no door to it, and the wardrobe still hides
  the secret room. "Behind the wardrobe, stairs led up to the attic." starts them in the dining room too.

**4. "The room above the kitchen" moves whichever room was last spoken of.**
- Input: the README house, "The room above the kitchen was my bedroom.", and `6` to the question.
- Right: the bedroom is above the kitchen, and there's nothing to ask.
- Seen: it's said to clash with [6], about the dining room. After `6`, "The dining room: above the
  kitchen.", and the bedroom has no place. "The room next to the kitchen was the pantry." leaves the
  pantry with none too, though "The room east of the kitchen…" works.

**5. Memories that give no place or size add doors, change floors and shrink rooms.** Each starts from
the README house, and should only be kept.
- "Mum led the guests into the hall." gives the hall a door to the dining room, and "The secret room
  behind the walnut wardrobe gives way to the parlour." NOTES.md says that even "Going from one room to
  another doesn't say that they touched."
- "The kitchen was warm, but upstairs it was cold." gives "The kitchen: one floor up.", and takes the
  whole house with it. "The hall was on the ground floor." is then set aside.
- "We went into the dining room one by one." gives "The dining room: about 1 by 1 feet."
- "The kitchen was at the back." puts it north of the dining room, which takes secret space to make that
  so. NOTES.md says that "at the back of the house" is only a hint.

**6. "On the right" can land on the left of the hall.**
- Input: "The hall had a clock.", "On the left was the parlour. It had a piano.", "On the right was the
  dining room." and `east`.
- Right: you're in the dining room, as you are without "It had a piano."
- Seen: "The dining room: east of the parlour.", and "You don't remember a door in the east wall." It's
  the same after "To the left of the hall was the parlour and to the right was the dining room." And with
  the parlour on the west, "The study was across the hall from the parlour." puts both on the west.

**7. Metres can be taken for feet.**
- Input: "The den was four by three and a quarter metres." or "The study was 4 by 3 by 2.5 metres."
- Right: about 13 by 11 feet, and 13 by 10, or else no size. README.md says that "a size is read whole".
- Seen: "about 4 by 3 feet" for both.

**8. A no-break space after a full stop joins two sentences.**
- Input: "The hall had a clock.", and then on one line "The kitchen was north of the hall.", U+00A0, a
  space and "The den was east of the hall." Text that's pasted from a web page can be spaced like that.
- Right: two sentences, which both fit.
- Seen: one, and "I can't make that fit even by itself". A tab between them does the same.

### Known gaps, for the owner to decide
- **Doubting a misreading doesn't undo it,** though it's README.md's cure, since doubting moves no room.
  After "one by one" in bug 5 and `doubt 8`, the secret rooms stay as the shrunken dining room left them.
- **Short answers to "Where was the study?" are taken for commands.** "Upstairs." gets "You don't
  remember any stairs going up from here.", and isn't kept. "Behind the hall." is kept, but places
  nothing, though "It was behind the hall." does.
- **Everyday words become rooms, and a room with no place makes gaps.** "The kitchen was snug.", "I would
  study in the kitchen." and "Mum did the laundry in the kitchen." each add a room. In the README house,
  "I wanted a playroom." stretches the outer walls, and opens two more secret rooms.
- **Rooms of one kind are told apart by only a few words.** The wine cellar and the coal cellar are one
  room, as are the day and night nurseries. But after "There were three bedrooms off the hall.", "the
  first bedroom" is a fourth.
- **An archway is walled up.** "There was no door between the hall and the kitchen, just an archway."
  leaves no way through.
- **A size turns a rambling house into a box.** After "No, it was L-shaped." to the question, "The house
  was 30 by 40 feet." gives "a plain box" and three secret rooms, and nothing is asked.
