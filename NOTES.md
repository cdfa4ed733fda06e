# Notes

There are no open questions about the spec.

## Rules that must always hold
1. No two of my rooms are in the same place.
2. Every door, and every staircase, joins two rooms that really touch.
3. A secret room takes only space that I haven't claimed, and gives way when I claim it, or name it
   from inside. One that I claim whole gives way even if its furniture goes on to hide another.
4. Wherever my walls shut in unclaimed space, there's a secret room behind a piece of furniture. Space
   is shut in if it has rooms on every side, or lies inside outer walls that I've described.
5. My words are never changed or lost, even when they don't fit. A line that ends in a full stop is a
   command that's understood, an answer to a question, or kept word for word.
6. If what I say won't fit, I'm asked about it, and the house stays as it was.
7. What's in a secret room is made of things that I remembered in the rooms around it.
8. What I found in a secret room is still there when I go back, unless that would break rule 7. It's
   never lost for good while the furniture that I found it behind hides a secret room. Finding it
   moves no room, door or hiding place.
9. A room or a thing is never called by a scrambled form of its owner's name. Two people whom I name
   differently never have their rooms merged, unless one name is just the other shortened, or both
   are names for the same parent or parents. I'm one such person, but for kitchens and halls.
10. A sentence that names just one of my rooms is read back to me in that room, unless it's set aside.
11. A door goes only when I say that there was none, or doubt what gave it.
12. Speaking of a door or stairs that the house already has never adds a way between two rooms, or
    takes one away.
13. The stairs start where I said they were, or I'm asked.
14. Speaking of a secret room, without claiming it, never changes the house.
15. A remark that says nothing of the house never changes which rooms I have, whatever I doubt or trust.
16. The house that I come back to is the one that I left: stopping between any two lines changes no
    later reply.
17. Nothing that was answered in a kept house is lost unless I'm told, and no other file of mine is
    ever overwritten. No file is written unless I name it.
18. The tour has every room once, and every sentence once, word for word, but for a bare yes or no
    that answered the question about the box.
19. `tour`, `write to`, `keep as` and `quit` change nothing in the house, don't move me or the talk,
    and don't use up my chance to answer a question.

## Other rules
These are the ones that neither SPEC.md nor README.md gives.

### Lines and sentences
- A sentence ends with its line. One word with no full stop is taken for a command. A full stop counts
  before a closing quote or bracket too. A line that isn't UTF-8 is refused.
- In a secret room, "Open fire." is kept unless there's such a thing there, or in the house.
- A sentence that won't fit is set aside at once, so the question about it can be answered later, or
  never. A sentence that's set aside claims no space, and a room goes when no trusted one mentions it.
- A sentence is only a remark if it names no room, and gives no thing, size, place or door. "It", "here",
  "this room" and "it was my favourite room" name none. While a remark's room doesn't exist, the remark
  belongs to no room, and the reply to it is just "Kept."

### Sizes and outer walls
- The grid's squares are two feet across. A measurement is kept to within a foot, and may lie either
  way round. One with no unit is in feet. Meters, yards and paces are understood too.
- Feet and inches count just as the same length in feet does: 6'6" and "six feet six" are 6.5 feet.
  So are 6½, 6 1/2 and 6,5. "Five or six metres" is five.
- A wall is 1 to 10,000 feet long. Any other measurement is asked about, and isn't used.
- Words such as "small" and "long" allow a wide range. A room of no stated size may stretch or shrink.
- A size that follows what a room or the house "had" is that thing's, even after a comma.
- Outer walls are the same on every floor that has a room. A tree house, a doll's house, a summer house
  and the house next door aren't the house.
- The program asks just once whether the house was a plain box. In an answer such as "Yes, it was 30 by
  40", "it" is the house, but in the next sentence it's a room again. A "yes" whose sentence won't fit
  is set aside with it, and the question stays open. A blank line doesn't use up the chance to answer.

### Places
- "North of" means against the north wall. Left is west, and right is east. "At the end of" and "at
  the back of the house" are only hints. "A pantry east of" is just "a pantry to the east of".
- One or more doors down, up or along gives no place, floor or way. Nor do "a few", "several" and "a
  couple of" doors.
- A direction is no part of the name of a room or a thing that it follows. An unfamiliar word is a
  room if it's placed like one, as in "an orangery east of the hall", but not beside a thing. Gardens
  and streets aren't rooms.
- A room whose place isn't known waits at the edge of the house, and the writer is asked where it
  was. `go to` reaches it all the same.
- Rooms may move to make a new sentence fit. Given a choice, a room goes where it shuts in a gap.
- A room is on the ground floor unless the writer's sentences put it on another. One that can't fit
  there is asked about, and is never guessed to be upstairs. "Upstairs" and "the first floor" are one
  floor above the ground.
- After doubting "The bedroom was upstairs" it stays up, with any secret room beside it, until the
  rooms are next laid out.

### Doors
- Rooms that are put side by side have a door, unless the writer says that there was none. Stairs
  have to be mentioned.
- "No door", "didn't have a door", "never a door" and the like take away just the door between the
  rooms that are meant. "The door" never does, and nor does "no other door", "no hatch" or "never
  locked a door". "Between the hall and the parlour" may come before the denial, or after it.
- A sentence about "the door" or "the stairs" to or into a room that has them is kept with that room,
  and "it" means that room, but "to the north" is reckoned from where it was before. "The other door"
  and "its door" are new ones. Stairs don't count as a room's door, except for a cellar's.
- The front or back door leads outside, so it joins two rooms only if its clause gives both. After
  "the front door opened into the hall", "it" is the hall, and directions are reckoned from there.
- A door or stairs that's given a room to start from doesn't also lead from, or to, a room that it
  was only near.

### Stairs
- Stairs are in a room if they were at its end or on one of its walls, or went from it, but not if
  they were only next to it. If nobody has said where they were, they start from the room last spoken
  of, unless they lead to an attic.
- Some stairs can be put in a room at neither end of a flight without a question: a cellar's, those with
  another name, and those said to go between other floors. So can "the hall stairs" and "the hall was
  at the foot of the stairs", unless the flight's start was only a guess.
- "The stairs between the kitchen and the den led up to the landing" gives a flight from each. Stairs
  between two rooms that are already placed on one floor are kept with them, and add no flight.
- "The back stairs" or "the steps" mean a flight once it has that name. Saying that someone walked a
  flight from one room to another doesn't add one.
- A room that's reached by a known flight, or is at its top or foot, goes next to the room at that end.
  But one that's been put against another keeps its place and its doors. A door under or beside the
  stairs leads from the room at their foot.
- "The stairs led up to" a new room go one floor up from the room last spoken of, by a new flight if
  there's none. But someone who takes "the stairs" to a new room uses a flight that's there, if it can
  be that one. So after talk of an upstairs room, "I climbed the stairs to the nursery" stays on that
  floor.
- An attic and a cellar are taken to have floors of their own, and "the top of the stairs" isn't that
  of stairs that led down to a cellar, unless the room there is on that floor.
- Unless their start is named, stairs or a ladder to an attic rise from the highest floor that stairs
  reach: from the room last spoken of if it's there, or else from the room at their top. If the attic
  has its floor already, only those below it count. But stairs "next to the kitchen" rise from the
  kitchen, and a hatch to an attic is in the room last spoken of, on any floor.

### Things
- In a list of what a room had, after "had", "there was" or "with", a room that a listed door led to
  takes none of the other things. A listed room does have what's "in" it, and what it's "full of". If
  no room had the list, as in "We had a hall and a clock", a thing goes in the room before it.
- A thing isn't in the room of a remembered one that it stood by if the sentence names a room, or says
  that "it" had the thing, as in "It had a cupboard under the stairs". If several rooms have such a
  remembered thing, the one that's being talked about is meant, or else the newest.
- A thing that's on, under or by the stairs is read back in the room at their foot. Until that's known,
  it's in the room that they start from. One that's only beside them is in the room at their top, if
  that's being talked about.
- "We hid under the stairs" is kept with the room last spoken of. A thing at the top of stairs that
  lead nowhere yet is in that room too.

### The room last spoken of
- The parlour is spoken of in "the parlour's walls", but not by putting a thing by its piano. A later
  clause about another room comes last. Looking or walking turns the talk to where the writer is.
- A room that someone goes to or into is added if it's new. Going from one room to another doesn't say
  that they touched.
- A sentence with "no", "not" or "never" is kept with the room that it names, if the house has that
  room, and "it" then means that room, unless the sentence is about another, as "It wasn't as big as
  the parlour" is. "Can't", "cannot", "hasn't" and the like count as "not". "Not in the den but in the
  hall" is "in the hall".
- What's denied adds nothing, not even a door, and keeps no room in the house. But denying that someone
  went into a room, or was in it, adds that room, as in "We never went into the attic", "We were never
  allowed in the attic" and "We never played in the attic".

### Owners
- A title or a family word is part of a name. So are the describing words between "my" or "our" and
  the person, which give no size. Words after the owner describe the room.
- An owner who's introduced with "the" or "a" isn't a personal name, so it's "the maid's room".
- Any one's name finds a room that several people share. Capitals, stops, "my" and "the" don't tell
  people apart. A longer name than any given before is a new person.
- An "in law" is the same owner with or without hyphens, and keeps the spelling that came first.
- Any of a parent's names finds their things too, and finds "my parents' room" if they have none of
  their own. The names aren't swapped inside longer ones: "Mum's friend" isn't "my mother's friend".
- A kitchen or a hall takes its owner's name only if it's a second one. A room that isn't anyone's
  yet goes to the first owner it's given, and keeps its name. But with a "room", bedroom, nursery,
  study or office, a new owner always means a new room.
- The writer may say "your" for "my". "My room" and "my bedroom" are never short for another room of
  the writer's, and "my secret room" is "the secret room". "Our" only makes a plain room, bedroom,
  nursery, study or office the writer's.
- If someone else is given the den while "My den…" is set aside, trusting that sentence is asked about.

### Secret rooms and their furnishings
- One connected gap is one secret room, whatever its shape. A piece of furniture that stood against a
  named wall can only hide a door in that wall. If none of the writer's can hide a secret room, a piece
  that they "don't remember" does, until they remember something that will do.
- If only one neighbor is furnished, that room's things are combined with each other.
- A furnishing is one that the room already has if its words are the same. One that's away under rule
  7 doesn't count toward the three, so the room may have more when it returns.
- A secret room is the same one while some of its space is secret. No reply calls it gone or new when
  it moves with its furniture. If it's cut in two, its furnishings stay in the part that isn't
  announced as new. Unless the room has moved with its furniture, they go first to a space that lies
  between the very same rooms, or else with their entrance if that changes floors.
- Seeing a furnishing behind the furniture where it was found, while its own room can't show it,
  settles it in both rooms.
- Secret rooms that run together show the furnishings of both, in the order that they were found, and
  each gets its own back if they part. What was seen in the joined room also stays in that one.
  A secret room that closes, or gives way, has its own furnishings if it opens again.
- "The space", "the gap" and "the room behind the wardrobe" mean a secret room, but "a gap" and "the gap
  in the hedge" don't. "A hidden room" is "a secret room", but "Dad's secret room" is a name like any
  other.
- While the talk is of a secret room, whatever would have gone in the room last spoken of, or been
  reckoned from it, is said of the secret one. "There was a closet" is too, unless it's given a room
  or a floor.

### Claims, and what's behind furniture
- Any space that a claim leaves over stays secret. A room that's too large for the space pushes the
  others aside, and one that can't be there at all is asked about.
- A room keeps the space that it claimed, unless a later sentence can't easily be fitted around it.
  A claim that's trusted again after its door has moved away is just a door on that side.
- A room has to be behind, through, beyond or past the furniture. One that's only beside that, near a
  secret room or compared with one claims nothing. Nor does "It was a tiny room" or "It was my favourite
  room". Nothing is behind furniture that someone only runs past, or watches from.
- "The wardrobe" is the one in the room that's named with it, or else in the room last spoken of, if that
  has one. Furniture that first comes up with a room behind it, as in "Behind a curtain was a closet",
  is in the room that's named with it, or else in the room last spoken of.
- A door behind furniture puts even a cellar behind it, unless it leads up or down, when it's read as
  stairs are. Where it led may come in the next clause, or after "It" in the next sentence. If it's
  given another side than the secret room's, the writer is asked.
- From inside, "That was" claims as "This was" does. The room has the whole name, less words that only
  describe it, and that name finds it afterward. "The hole" can be the coal hole, but "the cupboard" is
  never the airing cupboard. A person, a time or a part of something isn't a name, so "That was the end"
  and "This was the heart of the house" claim nothing.
- The writer has at most one room of their own called "the secret room". A second one, behind other
  furniture that hides nothing, is the same room.

### Keeping a house, and the tour
- A kept file's last line is cut short if it has no line end. That part stays in the file until the
  writer has been told, and goes on or quits. A file with a whole line that isn't UTF-8 is refused.
- Keeping has failed if the file can't be written, or if something else moves, removes, cuts or adds
  to it. `quit` then treats the house as not kept.
- A blank line between two `quit`s doesn't count. "Tour." and "Quit." are commands, as "Rooms." is.
- `keep as` or `write to` with no name says that it needs one even before a "?" or "!".
- A kept file in which nothing has been typed yet opens with the greeting.
- Coming back settles nothing, so a furnishing that's first seen in the welcome may change before the
  next `look`.
- "How big was it?" and "How else could you put it?" aren't repeated on coming back. Nor is the box
  question, if another sentence has since given the outer walls. Repeating it gives no new chance to
  answer it in a sentence.
- In the tour, a room with doors to several toured ones is reached from the latest of them, and
  likewise for stairs. A house with sentences but no rooms has a tour of just those sentences.
- The tour calls rooms what `rooms` does, so it speaks to the writer, as in "Your bedroom".
