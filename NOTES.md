# Notes

## Open questions
- When do walls "enclose" a space? Here, when rooms shut it in on every side, or when it lies
  inside outer walls that the writer has described. A recess that's open to the garden isn't one.
- Should a house outlive a run? The spec doesn't ask for that, so nothing is saved.

## Rules that must always hold
1. No two of my rooms are in the same place.
2. Every door, and every staircase, joins two rooms that really touch.
3. A secret room takes only space that I haven't claimed, and gives way when I claim it.
4. Wherever my walls shut in unclaimed space, there's a secret room behind a piece of furniture.
5. My words are never changed or lost, even when they don't fit.
6. If what I say won't fit, I'm asked about it, and the house stays as it was.
7. What's in a secret room is made of things that I remembered in the rooms around it.
