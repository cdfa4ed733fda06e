# Behind the Wardrobe

Describe a house that you remember, and walk through it in prose. The program lays your rooms on a
hidden grid, and asks about anything that won't fit. Wherever the walls shut in space that you
haven't accounted for, it opens a secret room behind a piece of furniture, and furnishes it with
strange combinations of the things next door.

    stet build
    tmp/main

Here's a visit, with some of the replies left out. The lines after `>` are yours.

    > The hall was long and narrow, with a grandfather clock and a walnut wardrobe.
    > On the left was the parlour, about fifteen by twelve feet. It had an upright piano.
    [2] The parlour: west of the hall, about 15 by 12 feet.
    [3] The parlour: with the upright piano.
    > The kitchen was at the end of the hall. There was an iron stove and a stuffed heron.
    > The dining room was between the kitchen and the parlour.
    Seen from outside, was the house a plain box, with four straight walls? (yes or no)
    > yes
    Something doesn't add up. There are 2 spaces in the house that you haven't accounted for.
    You might look behind the iron stove in the kitchen or behind the walnut wardrobe in the hall.
    > look behind the wardrobe
    You squeeze behind the walnut wardrobe, and the wall isn't there.
    You are in a room that was never there. It bends out of sight, following the backs of the walls.
    It has furnished itself from what it overheard in the hall, the parlour and the dining room:
      An upright grandfather clock with a row of yellowed keys.
      A walnut piano that breathes out mothballs and snow.
      A piano that casts the shadow of a grandfather clock.
    > This was the closet.
    The secret room behind the walnut wardrobe draws back to make space for the closet.

| Type | To |
|-|-|
| any sentences | describe rooms, sizes, doors, stairs, furnishings and the outer walls |
| `look`, `rooms` | see this room, or list them all |
| `north` … `up`, `down`, `go to the kitchen`, `back` | walk |
| `examine the stove`, `look behind the wardrobe` | look closer |
| `recall` | read all your sentences back, with their numbers |
| `doubt 3`, `trust 3` | set a sentence aside, or take it up again |
| `help`, `quit` | |

It knows common ways to describe a house, and not all of English, so it tells you how it read each
sentence. If that's wrong, doubt the sentence and put it another way. It has two limits that are easy
to meet:
- Only "and" joins people's names, so "Mum, Dad and Joe's room" loses Mum.
- A side in inches alone, as in "6 feet by 30 inches", gives no size.

"It" is the room that was last spoken of, which includes one that someone goes to or into, but not
one that's only compared. A door goes only if you say that there was none, or doubt what gave it.

Rooms and things keep their owners' names, as in "Aunt Mary's room", and different people have
different rooms. You can shorten a name that you've given, as in `go to Mary's room`. If a shortened
name fits several people's rooms, it means the newest: the one that was added to the house last.

Your parents are the exception. Standing alone, or after "my" or "our", mother, mum, mummy, mom,
mommy, mama and ma are one person, and so are father, dad, daddy, papa and pa. "My parents" are those
two together, in either order. A room keeps the name that you first gave it, and any of these finds
it. A stepmother and someone else's mother stay apart, and so do Granny and Nana.

Nothing is saved, but the same lines always make the same house. To keep yours, type it through
`tee house.txt | tmp/main` and end with Ctrl-D. To come back, run `cat house.txt - | tmp/main`.

## What's proved
- A secret room never overlaps one of your rooms, or another secret room, and it touches the room
  that it's entered from.
- Every door or staircase that a room is given leads to a room that touches it on that side.
- Once a sentence is in the house's notebook, it's never changed or removed.
- Trying a sentence that won't fit leaves all the rooms, secret or not, as they were.

## What's checked as it runs
Each time that the rooms are laid out, the layout is checked: none of your rooms overlap, and their
sizes, floors and neighbors agree with how each trusted sentence was read. It's proved that no
layout is used without passing that check.

## What's only tested
- How sentences are read, and that your words reach the notebook and the screen unchanged.
- That owners' names stay whole, that different people's rooms stay apart, and that each of a
  parent's names finds their room.
- That a door is only taken away by a sentence that says that there was none.
- That a sentence that names one room is read back in that room.
- That a layout is found when there is one. The search can give up on a very crowded house, and then
  it asks you, as it does when sentences contradict each other.
- That every gap gets a secret room, and that it gives way to a room of yours.
- That a secret room's furnishings come from the rooms that touch it.
- Walking, including that no door is left out, and all of the prose.
