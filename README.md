# Behind the Wardrobe

Behind the Wardrobe is a terminal program for remembering a house. You describe the house in plain
sentences, and then walk through it in prose. The program lays your rooms on a hidden grid, and asks
about anything that won't fit. Wherever the walls shut in space that you haven't accounted for, it opens
a secret room behind a piece of furniture, and furnishes it with strange combinations of the things
next door. Your own words are never changed.

## A first visit
Run `stet build`, which makes the program as tmp/main. In this visit, you type what follows each `>`.
The program prints the rest, with a blank line after each reply.

    $ tmp/main
    Behind the Wardrobe
    Think of a house that you remember, and tell me about it in plain sentences.
    You might begin: The hall was long and narrow, with a grandfather clock.
    Type "help" at any time.
    > The hall was long and narrow, with a grandfather clock and a walnut wardrobe.
    [1] The hall: long, narrow, with the grandfather clock and the walnut wardrobe.
    > On the left was the parlour, about fifteen by twelve feet. It had an upright piano.
    [2] The parlour: west of the hall, about 15 by 12 feet.
    [3] The parlour: with the upright piano.
    > The kitchen was at the end of the hall. There was an iron stove and a stuffed heron.
    [4] The kitchen: next to the hall.
    [5] The kitchen: with the iron stove and the stuffed heron.
    > The dining room was between the kitchen and the parlour.
    [6] The dining room: next to the kitchen, next to the parlour.
    Seen from outside, was the house a plain box, with four straight walls? (yes or no)
    > yes
    [7] The house: a plain box.
    Something doesn't add up. There are 2 spaces in the house that you haven't accounted for.
    You might look behind the iron stove in the kitchen or behind the walnut wardrobe in the hall.
    > look behind the wardrobe
    You squeeze behind the walnut wardrobe, and the wall isn't there.
    You are in a room that was never there. It bends out of sight, following the backs of the walls.
    It has furnished itself from what it overheard in the hall, the parlour and the dining room:
      An upright grandfather clock with a row of yellowed keys.
      A walnut piano that breathes out mothballs and snow.
      A piano that casts the shadow of a grandfather clock.
    The way out is east, past the walnut wardrobe, to the hall.
    > This was the closet.
    [8] The closet: west of the hall.
    The secret room behind the walnut wardrobe draws back to make space for the closet.
    The cold air is coming from behind the upright piano in the parlour now.
    You find yourself in the closet.
    > keep as home.txt
    Your house is kept in home.txt from now on. To come back to it, start me with that name.
    > quit

The house is waiting when you come back.

    $ tmp/main home.txt
    Welcome back.
    You are in the closet.
      This was the closet.
    A door leads east to the hall.
    > quit

## Describing a house
Tell the program about rooms, sizes, doors, stairs, furnishings and the outer walls, in any order. It
numbers each sentence, and tells you how it read it. It knows the common ways to describe a house, but
not all of English, and the [limits](#limits) list what it's likely to get wrong.

If a sentence is misread, type `doubt` and its number to set it aside, and then put it another way.
Doubting moves no room, so say where any room that the misreading moved should be. You can take a
sentence up again with `trust` and its number, and `recall` reads them all back. If a sentence won't fit
with the others, you're asked which one you're least sure of.

## Walking through it
Type `look` to see the room that you're in, and `rooms` to list them all. You can walk with `north`,
`east`, `south`, `west`, `up`, `down` and `back`, or name a room, as in `go to the kitchen`. To look
closer, type `examine the stove` or `look behind the wardrobe`, and add `in the hall` if it's in
another room. `help` lists the commands.

Cold air from behind a piece of furniture means that there's a secret room to look for. If you remember
what was really there, say "Behind the wardrobe was a pantry", or from inside, "This was the pantry".
That claims the space, and the secret room gives way to yours.

## Keeping it
Type `keep as home.txt` to keep the house in a new file, or start the program with a file's name. From
then on, each line that you type is on the disk before its reply appears. Start with the same name to
come back, and it's as if you had never left. Type `quit` to leave.

`tour` reads the whole house as prose, and `write to tour.txt` puts that in a new file.

## What's proved
These rules are about the house as the program holds it, and about your sentences as they were read.
None of them says that the program can't crash, or that it answers quickly. A sentence is trusted
unless it's set aside, and the notebook is the numbered list of all your sentences.

### Gaps and secret rooms
- Every bit of space that your rooms or outer walls shut in is part of a secret room, and nothing
  else is. So an open recess never gets one. One space is never split between two secret rooms.
- There are outer walls just when you've described them. They go round every room, and have a size
  that you gave, or else just fit.
- A secret room never overlaps one of your rooms, or another secret room, and it touches the room
  that it's entered from.
- When a sentence that claims a secret room is accepted, the claiming room has some or all of that
  room's space. This leaves out a claim that's trusted later, once its door no longer faces the space.
- A secret room's furnishings are made from things that you put in rooms that share a wall with it.
  It's bare only if those rooms are all empty. Each new furnishing mixes the things of two rooms,
  unless just one of them has any.
- Going into a secret room from one of yours, or looking from inside, settles all that's in it. A
  furnishing that's settled in a room is there whenever the things that it's made from are next door.
- Adding, trusting or doubting a sentence never alters a settled furnishing. It still belongs to some
  secret room if any of its room's space is still secret, or if the same furniture hides one in any
  wall. That it goes with the right room is only tested.
- While the furniture that you found a furnishing behind hides a secret room, and that room has the
  furnishing's things next door, the furnishing is in that secret room or in its own.

### Doors and walking
- Two rooms have a door or stairs just when a trusted sentence gives them one, and none denies it.
- Every door or staircase leads to a room that touches on that side, and works both ways.
- A door goes only when a sentence that denies it is trusted, or one that gave it is doubted.
  Describing more of the house never sets an earlier sentence aside.
- Once the house has a room, you're always in one that exists, or in a secret room that opens off it.
- From one of your rooms, a step only leads to another by a door or stairs on that side. If that side
  has just one, you do go through. Walking changes nothing in the house but for settling furnishings,
  so settling moves no room, and changes no door or hiding place.

### Your words
- Every line that you type goes into the notebook, unless it's taken for a command or isn't UTF-8. It's
  cut into sentences, which keep their order, and nothing but white space is left out.
- A command that ends in a full stop is either carried out, or goes into the notebook word for word.
  Which commands can't be carried out, and that those add no room or thing, is only tested.
- Once a sentence is in the notebook, it's never changed or removed. The reply to `recall` has each
  one, word for word, after its number.
- Trying a sentence that won't fit leaves all the rooms, secret or not, as they were.
- A sentence that's already true of the rooms as they lie is accepted, and moves none of them. This
  leaves out one that claims a secret room, or that clashes with another over a door, the size of the
  house, whose a room was or where the stairs were. Spotting a clash over the stairs is only tested.
- Doubting a sentence moves no room by itself.

### Keeping and the tour
- While a house is being kept, a line is added to the file word for word, and the disk has confirmed
  it, before there's a reply. Otherwise the reply ends by saying that it can't be kept. This leaves out
  a line that isn't UTF-8, and the four commands in the next rule.
- `keep as`, `tour`, `write to` and `quit` leave the house, where you stand, the talk and the questions
  just as they were. Which lines are taken for those is only tested.
- The program writes a file only by making a new one, or by adding to the one that it's keeping, from
  which it cuts nothing that it has kept. Telling a kept house from other files is only tested.
- Opening a kept file drops nothing but a last line that has no line end. Making the same house again
  from its lines is only tested.
- The tour's route has each room once, secret or not. Each sentence is given to just one paragraph, in
  its order, and is in the tour's text word for word, unless it's taken for a bare yes or no. Which
  sentences those are, and that each room's paragraph is then printed once, is only tested.

## What's checked as it runs
Each time that the rooms are laid out, the layout is checked: none of your rooms overlap, their
sizes, floors and neighbors agree with how each trusted sentence was read, and a new claim has its
space. It's proved that no layout is used without passing that check, and the rules above about
claims, doors and outer walls rest on it.

## What's only tested
**Reading your sentences is only tested.** That includes which ones deny a door or claim a secret room,
and which lines are commands or answer the question about the box. So is all of the prose, including the
questions and the words for a secret room's furnishings. Tests are also all that stand behind the
following rules.

- A line is only cut between words, and replies reach the screen unchanged. A sentence that names one
  room is read back in that room, and a remark adds or keeps none. "Must have been" is read as "was".
- A size is read whole, and goes to the room or the house only if it's theirs.
- A thing goes in the room of the one that it stood by. The things in a list stay with the room that had
  them, though another room is listed too.
- Owners' names stay whole, and different people's rooms stay apart, yours included. Each of a parent's
  names finds their room.
- Speaking of a door or stairs that a room has, or of the front door, adds no way and takes none.
- The stairs start where you put them, or you're asked. Taking them again adds no flight and moves no
  room. The right flight is meant, and a thing on or under it is in the room at its foot.
- The way to an attic rises from the top floor. "Two doors down", and stairs between rooms of one floor,
  add no way.
- A true sentence is accepted when rooms have to be added or moved for it. The search can give up on a
  tightly packed house, and then it asks you, as it does when sentences contradict each other. It gave
  up on 4 of 5,000 drawn houses whose rooms nearly or wholly filled their outer walls.
- Separate gaps get separate secret rooms, and each is behind its own piece of furniture, where the hint
  says. The names and hints that you're given can be typed back, and `go to` and `back` choose the right
  room and way.
- A room or a door behind a piece of furniture claims what that very piece hides, and a sentence that
  puts no room there claims nothing. A room behind other furniture is next to that one's room, and stairs
  behind furniture start in its room.
- A secret room gives way to a name that's given from inside, and the name finds it again. A new room
  that fits in the space that it claims lies wholly inside it, and stays there when you measure it.
- Speaking of a secret room without claiming it changes nothing, and the sentence is read back in the
  one that was meant.
- Settled furnishings go with their own room as it moves, joins another, parts or opens again. They keep
  their order, a room gains the right ones, and only going in or looking settles them. You stay in a
  secret room that has moved with its furniture, and aren't told that it's gone or new.
- Coming back asks the open questions, and changes no later reply. What was answered outlasts a kill, a
  power cut or a failing disk, and two sittings can't have one file.
- The tour has the right order and ways, and each sentence goes in the right paragraph.

## The finer rules
You don't need these to begin. NOTES.md has others that are finer still.

### Sentences and commands
A line that ends in a full stop, such as "Open fire." or "1974.", is kept with the room last spoken of
if it's no use as a command: it isn't understood, names nothing that exists, or answers no question.
It adds no room or thing. A command that works, or only meets a wall, stays a command.

On the line straight after the question about the box, you can answer in a sentence: one that opens
with "yes", with "no" and a comma or full stop, or with "It was a plain box". The line is kept, and the
rest of it is read as usual. A plain `yes` or `no` will do later on, too.

You needn't be sure. "Must have been", "may have been", "might have been", "would have been" and
"used to be" are all read as "was", and read back as you typed them.

"It" is the room that was last spoken of, which includes one that someone goes to or into, but not one
that's only compared. A remark such as "It was cold" or "We were happy then" is read back in that room,
but doesn't keep it in the house if you doubt the rest of what you said of it.

### Things
A thing that's by one you've remembered goes in the same room. In "My bedroom had a closet, a bed and a
desk", the bed and the desk are the bedroom's. But all that follows "a closet with", "that" or "where"
is the closet's, so put such a room last in the list.

### Doors and stairs
A door goes only if you say that there was none, or doubt what gave it. "The door to" a room that has
one means that door, unless you give its side or the room that it leads from. To add another, say "a
door to".

The stairs start in the room that you put them in, and are a way out once you say where they led.
After that, "the stairs" between those floors are that flight, and a thing that's on or under them is
in the room at their foot. To add a flight, say "stairs", "a staircase" or "the back stairs", or name
the rooms that it led from and to. If you put "the stairs" in a room at neither end, you're asked which
sentence you're least sure of.

With several flights, "the stairs" means the newest that fits the sentence. One that you called
something else, such as "the back stairs" or "steps", is meant only if no other fits. To mean an older
flight, first say again where it was, as in "The stairs went up from the hall", which makes it the
newest. Or name the room, as in "In the hall there was a cupboard under the stairs".

### Owners
Rooms and things keep their owners' names, as in "Aunt Mary's room", and different people have
different rooms. You can shorten a name that you've given, as in `go to Mary's room`. If a shortened
name fits several people's rooms, it means the newest: the one that was added to the house last.
"My" is an owner too, and is read back as "your", so "my den" is never Tom's den. But "my kitchen", "my
hall" and "our den" are everyone's.

Commas join owners in a list that ends with "and", as in "Mum, Dad and Joe's room". A word that opens
the sentence before such a comma is taken for a name, unless the program knows it as something else,
as it does "Nearby", "Later" and "Luckily". If it guesses wrong, say the sentence without that word.

"The cook and maid's room" is one room, which they share. The rule is that "the A and B's room" is shared
unless A is a word that it knows for a room or a thing, or "were" comes next. So for two rooms, say "the
orangery and the maid's room". It only joins two such words, and only for a room, so "the cook and the
maid's room" and "the cook, maid and butler's room" still make a room of the cook.

Only your parents go by several names. Standing alone, or after "my" or "our", mother, mum, mummy, mom,
mommy, mama and ma are one person, and so are father, dad, daddy, papa and pa. "My parents" are those
two together, in either order. A room keeps the name that you first gave it, and any of these finds
it. A stepmother and someone else's mother stay apart, and so do Granny and Nana.

### Describing and claiming secret rooms
You can describe a secret room without claiming it. The sentence is kept with it, and read back there
while the same furniture hides a secret room. No part of such a sentence changes the house, so tell of
other rooms in sentences of their own. Inside one, or once you've spoken of it, "it", "this room" and
"there was" mean the secret room, until you speak of another.

"The secret room" is the one behind the furniture that you name, or else the one that you're in.
Otherwise it's the nearest to your talk: the one that you were just speaking of, or one that opens off
the room last spoken of, or else the last that `rooms` lists. If the house has none, it's a room of
your own by that name. Once you have such a room, it's meant ahead of those last two. Where the
furniture hides nothing, any room that you put behind it is your own, next to the furniture's room.

From inside, "This was" and any name with "the" or an owner claims a secret room, even "the best". From
outside, the name has to be a word that the program knows for a room, or "a damp patch" would be one.

"Behind the wardrobe was a door to the pantry" does what "Behind the wardrobe was the pantry" does.
Stairs behind a piece of furniture start in its room, and claim no secret room.

### Furnishings of secret rooms
Going into a secret room, or `look` from inside, settles the furnishings that it shows. From then on
they stay, word for word and in their order, even if other furniture comes to hide the room. `look`,
`examine` and the tour agree about them. Each secret room has its own. One with fewer than three can
gain more, up to three, which settle when you next go in or look. Until something is settled, a room's
furnishings change with the things next door.

A secret room only ever holds what's made of things next door. So a settled furnishing is away while
you doubt one of its things, or while that thing's room no longer shares a wall with the secret one, as
the hall doesn't once the first visit's closet is there. It returns when they're next door again.

If the rooms move so far that none of a secret room's space is still secret, it's the room that the same
furniture hides now, in any wall, and you stay in it. One that you've just claimed gives way instead.
And whenever a furnishing's own room can't show it, look behind the furniture where you found it: if a
secret room is there, with the furnishing's things next door, so is the furnishing.

### Kept files
A missing or empty file is a new house. `keep as` keeps all that came before it too, and leaves any
earlier file alone. If keeping fails, you're told with that reply, and nothing more is kept until you
`keep as` another file. While you have sentences that aren't kept, it takes two `quit`s in a row to
leave. The end of input always leaves.

When you come back, you're shown where you stand, and asked any open question about sentences that
clash, a room with no place, or the box. If the file's last line was cut short, you're told, and go on
without it. A file that isn't a kept house, can't be opened or is in use by another sitting is left
untouched, and the program exits with 1. If you start with an empty file, and the power fails before the
first reply, that file may be refused afterward. It holds nothing that was answered, so remove it.

The file is plain text: a heading, and then your lines as you typed them, except for `keep as`, `tour`,
`write to` and `quit`. Those four change nothing in the house, and don't use up a chance to answer.
Coming back reads all the lines again, so a later version may read a kept house differently. That takes
half a second for a house of 200 rooms and 300 sentences. With 3,000 more sentences, half of them new
things, it takes two minutes or more.

A file's name is one word, taken as typed, so `../home.txt` works and `~` isn't your home folder.
`keep as` and `write to` refuse a name that's taken. With several words after them, or a closing full
stop, they're sentences like any other. With no name and no full stop, they only say that they need one.

### The tour
The tour has a paragraph for each room. It starts with the first that `rooms` lists. Next comes the
first with a door to one that's been toured, or else with stairs to one, or else the first that's left.
A secret room comes straight after the room that it opens off.

Each sentence goes with the last room of the tour that reads it back. Those that belong to no room come
first, and those that are set aside come last. A bare yes or no to the question about the box is left
out, and "Yes, it was" and "No, it wasn't" count as bare.

## Limits
These are the misreadings that you're likeliest to meet.

| If you say | It goes wrong, since | So say |
|-|-|-|
| "The den was on the third floor", or "the top floor" | it gives no floor | "The den was above the kitchen" |
| "The den was north-east of the hall" | it gives no place | "The den was east of the hall" |
| "The porch was 6 feet by 30 inches" | a side in inches alone gives no size | "The porch was 6 by 2.5 feet" |
| "The house was 30 by 40 feet" | a size makes the house a box, even after "no" | nothing of its size, or put that in the answer itself, where it's kept but not used: "No, it was 30 by 40 feet" |
| "Mum's bedroom" | it's taken for "Mum's sewing room", unless the bedroom came first | "Mum's back bedroom", or tell of the bedroom first |
| "My dining room" | it's a new room beside "the dining room" | "Our dining room" |
| "Behind the wardrobe were the attic stairs" | it puts a wardrobe in the attic | "Behind the wardrobe, stairs led up to the attic" |
| "Behind the wardrobe was a darkroom" | from outside, only a word that it knows for a room claims a secret one | `look behind the wardrobe`, and then "This was the darkroom" |
| "On the right was the dining room", after talk of another room | it's put to the right of that room | "The dining room was to the right of the hall" |
| "The room above the kitchen was my bedroom" | "the room" is the one last spoken of | "My bedroom was above the kitchen" |
| `keep as my house.txt` or `keep as home.txt.` | a space or a closing full stop makes it a sentence, and no file is made | `keep as my-house.txt` |
| "The study was across the hall from the parlour" | both may land on one side | "The study was east of the hall" |
| "The kitchen was warm, but upstairs it was cold" | the kitchen moves upstairs | "The kitchen was warm, but the bedrooms were cold" |
| "The kitchen was at the back" | it's put north of the room last spoken of | "The kitchen was at the back of the house" |
| "Mum led the guests into the hall" | "led" adds a door | "Mum took the guests into the hall" |
| "We went into the kitchen one by one" | that's read as its size | "We went into the kitchen in turn" |
| "The kitchen was snug" | a snug is a room, as are a study and a laundry | "The kitchen was cosy" |
| "The den was four by three and a quarter metres" | it's read in feet | "The den was 4 by 3.25 metres" |
| "Upstairs.", when you're asked where a room was | that's a command | "It was upstairs" |
| "There was no door between the hall and the kitchen, just an archway" | it leaves no way through | "An archway led from the hall to the kitchen" |
| "The wine cellar" and "the coal cellar" | they're taken for one room | "the front cellar" and "the back cellar" |
| "That was the walnut piano", in a secret room | it names the room | "I loved the walnut piano" |
| two pasted sentences with a tab or a no-break space between them | they're read as one | the same, with a plain space after the full stop |
