# Notes

## Open questions
- Is a secret room that I claim whole "the same room" as one that its furniture then hides in another
  wall? Rule 3 says that it gives way, so for now it does, and I find myself in the room that I named.
  What I found there still goes to the room that the furniture hides, by rule 22.

## Rules that must always hold
1. No two of my rooms are in the same place.
2. Every door, and every staircase, joins two rooms that really touch.
3. A secret room takes only space that I haven't claimed, and gives way when I claim it, or name it
   from inside.
4. Wherever my walls shut in unclaimed space, there's a secret room behind a piece of furniture.
5. My words are never changed or lost, even when they don't fit.
6. If what I say won't fit, I'm asked about it, and the house stays as it was.
7. What's in a secret room is made of things that I remembered in the rooms around it.
8. A room or a thing is never called by a scrambled form of its owner's name. Two people whom I name
   differently never have their rooms merged, unless one name is just the other shortened, or both
   are names for the same parent or parents (README.md lists them).
9. A sentence that names just one of my rooms is read back to me in that room, unless it's set aside.
10. A door goes only when I say that there was none, or doubt what gave it.
11. Speaking of a door or stairs that a room already has never adds a way between two rooms, or takes
    one away.
12. The stairs start where I said they were, or I'm asked.
13. Speaking of stairs that the house already has never adds a flight, or takes one away.
14. Speaking of a secret room, without claiming it, never changes the house.
15. A line that ends in a full stop is a command that's understood, an answer to a question, or kept
    word for word.
16. The house that I come back to is the one that I left: stopping between any two lines changes no
    later reply.
17. Nothing that was answered in a kept house is lost unless I'm told, and no other file of mine is
    ever overwritten. No file is written unless I name it.
18. The tour has every room once, and every sentence once, word for word, but for a bare yes or no
    that answered the question about the box.
19. `tour`, `write to`, `keep as` and `quit` change nothing in the house, don't move me or the talk,
    and don't use up my chance to answer a question.
20. A furnishing that I found in a secret room is still there when I go back, unless that would break
    rule 7.
21. Settling a room's furnishings moves no room, and changes no door or hiding place.
22. What I found behind a piece of furniture is never lost for good while that furniture hides a secret
    room.
23. A remark that says nothing of the house never changes which rooms I have, whatever I doubt or trust.
24. My room is never merged with someone else's, kitchens and halls aside.

## Other rules
- The grid's squares are two feet across. A measurement is kept to within a foot, and may lie either
  way round. One with no unit is in feet. Meters, yards and paces are understood too.
  Feet and inches count just as the same length in feet does: 6'6" and "six feet six" are 6.5 feet.
  So are 6½, 6 1/2 and 6,5. "Five or six metres" is five.
- A wall is 1 to 10,000 feet long. Any other measurement is asked about, and isn't used.
- Words such as "small" and "long" allow a wide range. A room of no stated size may stretch or shrink.
- "North of" means against the north wall. Left is west, and right is east. "At the end of" and "at
  the back of the house" are only hints. "A pantry east of" is just "a pantry to the east of".
- One or more doors down, up or along gives no place, floor or way, so the writer is asked where a new
  room was. So it is with "a few", "several" and "a couple of".
- A direction is no part of the name of a room or a thing that it follows. An unfamiliar word is a
  room if it's placed like one, as in "an orangery east of the hall", but not beside a thing.
- Rooms that are put side by side have a door, unless the writer says that there was none. Stairs
  have to be mentioned. "Upstairs" and "the first floor" are one floor above the ground.
- "No door", "didn't have a door", "never a door" and the like take away just the door between the
  rooms that are meant. "The door" never does, and nor does "no other door", "no hatch" or "never
  locked a door". A door that's spoken of after a "no", "not" or "never" isn't added, either.
  "Between the hall and the parlour" may come before the denial, or after it.
- "The door to" or "into" a room that has a door means that door, unless the clause gives its side or
  the room that it leads from, and likewise for stairs. The sentence is kept with that room, and "it"
  means that room, but "to the north" is reckoned from where it was before. "The other door" and "its
  door" are new ones. Stairs don't count as a room's door, except for a cellar's.
- Stairs that were in a room, at its end or on one of its walls, or that went from it, are no way out
  until the writer says where they led. Stairs that are only next to a room aren't in it. If nobody
  has said where they were, they start from the room last spoken of, unless they lead to an attic.
- Putting "the stairs" in a room at neither end of them is asked about. A cellar's stairs, those with
  another name, and those said to go between other floors don't clash. Nor do "the hall stairs" or "the
  hall was at the foot of the stairs", unless the flight's start was only a guess.
- Stairs between two rooms that are already placed on one floor are kept with them, and add no flight.
- "The stairs between the kitchen and the den led up to the landing" gives a flight from each. Stairs
  "next to the kitchen" that led up to the attic rise from the kitchen, and a hatch to an attic is in
  the room last spoken of, on any floor.
- A door or stairs that's given a room to start from doesn't also lead from, or to, a room that it
  was only near.
- "The stairs" or "the staircase" between two floors that have a flight means that flight, and so do
  "the back stairs" or "the steps" once a flight has that name. A room that's been put against another
  keeps its place and its doors. Any other that's reached this way, or is at their top or foot, goes
  next to the room at that end. A door under or beside the stairs leads from the room at their foot.
- A flight is added by "stairs", "a staircase", a new name such as "the back stairs", or by saying that
  it led from one named room to another, but not that someone walked it from one to another.
- "The stairs led up to" a new room go one floor up from the room last spoken of, by a new flight if
  there's none. But someone who takes "the stairs" to a new room uses a flight that's there, if it can
  be that one. An attic and a cellar are taken to have floors of their own, and "the top of the
  stairs" isn't that of stairs that led down to a cellar, unless the room there is on that floor.
- So after talk of an upstairs room, "I climbed the stairs to the nursery" stays on that floor, and
  only "The stairs led up to the nursery" goes higher.
- Unless their start is named, stairs or a ladder to an attic rise from the highest floor that stairs
  reach: from the room last spoken of if it's there, or else from the room at their top. If the attic
  has its floor already, only those below it count.
- The front or back door leads outside, so it joins two rooms only if its clause gives both. After
  "the front door opened into the hall", "it" is the hall, and directions are reckoned from there.
- A room whose place isn't known waits at the edge of the house, and the writer is asked where it
  was. `go to` reaches it all the same. Gardens and streets aren't rooms.
- Rooms may move to make a new sentence fit. Given a choice, a room goes where it shuts in a gap.
- Doubting moves no room. After doubting "The bedroom was upstairs" it stays up, with any secret room
  beside it, until the rooms are next laid out.
- A room is on the ground floor unless the writer's sentences put it on another. One that can't fit
  there is asked about, and is never guessed to be upstairs.
- A sentence that won't fit is set aside at once, so the question about it can be answered later, or
  never. A sentence that's set aside claims no space, and a room goes when no trusted one mentions it.
- A sentence that names no room, and gives no thing, size, place or door, is only a remark. "It", "here",
  "this room" and "it was my favourite room" name none. A remark is read back in its room while that
  exists. Otherwise it belongs to no room, and the reply is just "Kept."
- Outer walls are the same on every floor that has a room. Without a size, they just fit the rooms.
  A tree house, a doll's house, a summer house and the house next door aren't the house.
- In a list of what a room had, after "had", "there was" or "with", another room takes none of the other
  things, and nor does one that a listed door led to. It has what's "in" it, what it's "full of", and
  all that follows "a closet with". If no room had the list, as in "We had a hall and a clock", a thing
  goes in the room before it.
- A size that follows what a room or the house "had" is that thing's, even after a comma.
- A gap is enclosed when rooms shut it in on every side, or when it lies inside outer walls that the
  writer has described. A recess that's open to the garden isn't one. Few houses have a ring of
  rooms, so the program asks, once, whether the house was a plain box.
- In an answer such as "Yes, it was 30 by 40", "it" is the house, but in the next sentence it's a room
  again. A size in a "no" isn't used, since it would make a box. A "yes" whose sentence won't fit is
  set aside with it, and the question stays open. A blank line doesn't use up the chance to answer.
- If none of the writer's furniture can hide a secret room, a piece that they "don't remember" does,
  until they remember something that will do.
- One connected gap is one secret room, whatever its shape. Each has its own piece of furniture, and
  one that stood against a named wall can only hide a door in that wall.
- A secret room is bare until something is remembered next door. If only one neighbor is furnished,
  that room's things are combined with each other, and once settled they stay so.
- A furnishing is one that the room already has if its words are the same. One that's away under rule
  7 doesn't count toward the three, so the room may have more when it returns.
- A secret room is the same one while some of its space is secret. Otherwise it's the one that the same
  furniture hides, in any wall: I stay in it, and no reply calls it gone or new. If it's cut in two, its
  furnishings stay in the part that isn't announced as new. Unless the room has gone with its furniture
  like that, they go first to a space that lies between the very same rooms, or else with their entrance
  if that changes floors.
- While a furnishing's own room is closed, or doesn't have its things next door, it's in the secret
  room behind the furniture where it was found, if that one does. Seeing it there settles it in both.
- Coming back settles nothing, so a furnishing that's first seen in the welcome may change before the
  next `look`.
- Secret rooms that run together show the furnishings of both, in the order that they were found, and
  each gets its own back if they part. What was seen in the joined room also stays in that one.
  A secret room that closes, or gives way, has its own furnishings if it opens again.
- A secret room is claimed by putting a room there, as in "Behind the wardrobe was a pantry", or from
  inside, "This was the pantry". Any space that's left over stays secret. A room that's too large
  for the space pushes the others aside, and one that can't be there at all is asked about.
- The room has to be behind, through, beyond or past the furniture, and not just beside it. "The
  wardrobe" is the one in the room that's named with it, or else in the room last spoken of, if that
  has one. "The space", "the gap" and "the room behind the wardrobe" mean a secret room, but "a gap"
  and "the gap in the hedge" don't.
- A door behind furniture that leads to a room puts that room behind it, even a cellar, unless it leads
  up or down. Where it led may come in the next clause, or after "It" in the next sentence. If it's
  given another side than the secret room's, I'm asked. "The door to" a room that has one is still
  that door. Stairs behind furniture, and a door that leads up or down, start in the furniture's room
  and claim nothing. Nothing is behind furniture that someone only runs past, or watches from.
- From inside, "This was" or "That was" and any name with "the" or an owner is a claim. The room has
  the whole name, less words that only describe it, and that name finds it afterward. "The cupboard"
  alone is still furniture, but "the hole" can be the coal hole. A person, a time or a part of
  something isn't a name, so "That was the end" and "This was the heart of the house" claim nothing.
- A room that's only near a secret one, or compared with it, doesn't claim it. Nor does "It was a tiny
  room" or "It was my favourite room". "A hidden room" is "a secret room", but "Dad's secret room" is
  a name like any other.
- The writer has at most one room of their own called "the secret room". A second one, behind other
  furniture that hides nothing, is the same room.
- While the talk is of a secret room, whatever would have gone in the room last spoken of, or been
  reckoned from it, is said of the secret one. "There was a closet" is too, unless it's given a room
  or a floor. Looking or walking turns the talk to where the writer is.
- Furniture that first comes up with a room behind it, as in "Behind a curtain was a closet", is in
  the room that's named with it, or else in the room last spoken of.
- A room keeps the space that it claimed, unless a later sentence can't easily be fitted around it.
  A claim that's trusted again after its door has moved away is just a door on that side.
- A title or a family word is part of a name. So are the describing words between "my" or "our" and
  the person, which give no size. Words after the owner describe the room. "My" turns into "your",
  and the writer may use either.
- An owner who's introduced with "the" or "a" isn't a personal name, so it's "the maid's room".
- People joined by "and" or by commas share a room, and any one's name finds it. Capitals, stops, "my"
  and "the" don't tell people apart. A longer name than any given before is a new person.
- An "in law" is the same owner with or without hyphens, and keeps the spelling that came first.
- Any of a parent's names finds their things too, and finds "my parents' room" if they have none of
  their own. The names aren't swapped inside longer ones: "Mum's friend" isn't "my mother's friend".
- A kitchen or a hall takes its owner's name only if it's a second one. A room that isn't anyone's
  yet goes to the first owner it's given, and keeps its name. But with a "room", bedroom, nursery,
  study or office, a new owner always means a new room.
- "My" is an owner like any other, so "my dining room" isn't "the dining room". But "my kitchen" and "my
  hall" are everyone's, "my room" and "my bedroom" are never short for another room of mine, and "my
  secret room" is "the secret room". "Our" only makes a plain room, bedroom, nursery, study or office mine.
- If someone else is given the den while "My den…" is set aside, trusting that sentence is asked about.
- A sentence ends with its line. "It" is the room last spoken of, or walked into.
- A room that someone goes to or into is spoken of, whether it's known or new, and so is the parlour
  in "the parlour's walls". One that's only compared isn't. A later clause about another room comes
  last. Going from one room to another doesn't say that they touched.
- A thing that's on, under, beside, behind or otherwise by a remembered one is in that one's room,
  unless the sentence names a room or says that "it" had the thing. If several rooms have such a
  thing, the one that's being talked about is meant, or else the newest. "It" stays the same room.
- Likewise, a thing that's on, under or by the stairs, or at their foot, is in the room at their foot,
  and is read back there. Until that's known, it's in the room that they start from. One that's only
  beside them is in the room at their top, if that's being talked about.
- But "It had a cupboard under the stairs" means "it", and "We hid under the stairs" is kept with the
  room last spoken of. A thing at the top of stairs that lead nowhere yet is in that room too.
- A sentence with "no", "not" or "never" is kept with the room that it names, if the house has that
  room, and "it" then means that room. What it denies adds nothing, and keeps no room in the house.
  "Can't", "cannot", "hasn't" and the like count as "not". "Not in the den but in the hall" is "in
  the hall".
  But denying that someone went into a room, or was in it, adds that room, as in "We never went into
  the attic", "We were never allowed in the attic" and "We never played in the attic".
  "It" stays put if the sentence is about another room, as in "It wasn't as big as the parlour".
- One word with no full stop is taken for a command. A full stop counts before a closing quote or
  bracket too. A line that isn't UTF-8 is refused, and not kept.
- In a secret room, "Open fire." is kept unless there's such a thing there, or in the house. A
  kept house is read by today's furnishings, so such a line may newly count as a sentence, or cease to.
- A kept file's last line is cut short if it has no line end. That part stays in the file until the
  writer has been told, and goes on or quits. A file with a whole line that isn't UTF-8 is refused.
- Keeping has failed if the file can't be written, or if something else moves, removes, cuts or adds
  to it. The sitting then lets go of that file for good, and `quit` treats the house as not kept.
- A blank line between two `quit`s doesn't count. "Tour." and "Quit." are commands, as "Rooms." is.
- `keep as` or `write to` with no name and no full stop says that it needs a file's name, even with a
  "?" or "!". Where an earlier version kept such a line as a sentence, it's still one.
- "Where was the study?" is repeated on coming back, until the room has a place. "How big was it?" and
  "How else could you put it?" aren't.
- Repeating the box question gives no new chance to answer it in a sentence.
- The box question isn't repeated on coming back if another sentence has since given the outer walls.
- In the tour, a room with doors to several toured ones is reached from the latest of them, and
  likewise for stairs. A house with sentences but no rooms has a tour of just those sentences.
- A kept file in which nothing has been typed yet opens with the greeting, as an empty one does.
- The tour calls rooms what `rooms` does, so it speaks to the writer, as in "Your bedroom".
