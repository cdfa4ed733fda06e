fn found_in(sentence: Str) -> Text {
  var known = facts.known_rooms([:room("the hall")])
  found = find_mentions(
    phrases.clauses(nouns.Words.of(sentence))[0].phrases,
    edit known,
    Focus.on("the hall"),
  )
  found
    .map(mention => {
      role = if mention.role is :anchor(side) {
        "anchor {side?.name else "any"}"
      } else {
        "{mention.role}"
      }

      "{mention.room}: {role}"
    })
    .join(", ")
}

test "each room's part in the clause" {
  (sentence, expected) = each(
    ("The den was north of it", "the den: plain, the hall: anchor north"),
    (
      "Doors led from here to the den and a pantry",
      "the hall: anchor any, the den: target, the pantry: target",
    ),
    ("I ran from the den to the pantry", "the den: bystander, the pantry: destination"),
    ("A clock stood in the room", "the hall: container"),
    ("The den was a long passage", "the den: plain, the den: bystander"),
    (
      "Two bedrooms were off it",
      "the bedroom: plain, the second bedroom: plain, the hall: anchor any",
    ),
    ("Two bedrooms were upstairs", ""),
    ("East of the hall was an orangery", "the hall: anchor east, the orangery: plain"),
    ("A door led to the garden", ""),
    ("The orangery was lovely", ""),
  )
  expect found_in(sentence) == expected
}
