// Tries doors and stairs that are behind furniture.
import ./english { capitalized }
import ./session { Session }
import ./visit_helpers { after, boxed_house, continued, reply_to }

test "a door behind the wardrobe leads from the hall, and claims the secret room" {
  sentence = each(
    "Behind the wardrobe was a door to the pantry.",
    "A door behind the wardrobe led to the pantry.",
    "There was a door to the pantry behind the wardrobe.",
  )
  expect reply_to(boxed_house(), sentence).lines().first_items(2) == [
    "[8] The pantry: west of the hall.",
    "The secret room behind the walnut wardrobe draws back to make space for the pantry.",
  ]
  inside = boxed_house("{sentence}\ngo to the pantry")
  expect reply_to(inside, "look").ends_with("\nA door leads east to the hall.")
  expect reply_to(inside, "examine the wardrobe")
    == "You remember the walnut wardrobe in the hall, not here."
}

test "stairs behind the wardrobe start in the hall, and claim nothing" {
  session = boxed_house("Behind the wardrobe, stairs led up to the attic.")
  expect reply_to(session, "go to the attic").contains("\nStairs lead down to the hall.")
  expect reply_to(session, "rooms").contains("behind the walnut wardrobe in the hall")
}

// Where the talk may have got to.
const lead_ins: List<Text> = ["", "go to the kitchen", "look behind the wardrobe"]

// Two that hide secret rooms, one that hides nothing, and one that's new.
const furniture: List<Text> = [
  "the wardrobe",
  "the stove in the kitchen",
  "the upright piano",
  "a curtain in the parlour",
]

// The house as its tour tells it, less the sentences that were tried.
fn tour_without(start: Session, lines: Str) -> Text {
  var tour = continued(start, "{lines}\nTo the north was a porch. It had a mat.").tour().join("\n")
  for line in lines.lines() { tour = tour.replace(" {line}", "") }
  tour
}

test "a door behind furniture does what putting its room behind that furniture does" {
  set_time_limit(120s)
  pattern = each(
    "Behind @ was a door to #.",
    "Behind @, a narrow door opened into #.",
    "Behind @ I found a door leading to #.",
    "Behind @ was a door that led to #.",
    "Behind @ was a door, and it led to #.",
    "Behind @ was a door.\nIt led to #.",
    "A door behind @ led to #.",
    "The door behind @ was green and led to #.",
    "A door led from behind @ to #.",
    "A door to # was hidden behind @.",
    "I remember a doorway into # behind @.",
  )
  for lead_in in lead_ins {
    if pattern.has('\n') and lead_in.contains("behind") { continue }  // "It" is the secret room.
    start = boxed_house(lead_in)
    for cover in furniture {
      for room in ["the pantry", "a tiny closet", "Dad's study"] {
        told = pattern.replace("@", cover).replace("#", room)
        expect "{told}\n{tour_without(start, told)}"
          == "{told}\n{tour_without(start, "Behind {cover} was {room}.")}"
      }
    }
  }
}

test "stairs behind furniture do what putting them in that furniture's room does" {
  set_time_limit(120s)
  pattern = each(
    "@, stairs led up to the attic.",
    "@ was a staircase that led up to the landing.",
    "@ was a ladder to the loft.",
    "@, steps went down to the cellar.",
    "@, a door led down to the cellar.",
    "@ was a staircase.\nThe stairs led up to the landing.",
    "The stairs were @.\nThey led up to the landing.",
    "Stairs @ led up to the attic.",
    "There were stairs to the attic @.",
    "A door @ led to stairs up to the attic.",
  )
  for lead_in in lead_ins {
    start = boxed_house(lead_in)
    for (cover, room) in [("the wardrobe", "the hall"), ("the stove", "the kitchen")] {
      told = capitalized(pattern.replace("@", "behind {cover}"))
      session = continued(start, told)
      plain = continued(start, capitalized(pattern.replace("@", "in {room}")))
      for line in ["rooms", "go to {room}\nlook"] {
        ways = [session, plain].map(
          visit => reply_to(visit, line)
            .lines()
            .filter(each => not each.starts_with("  "))
            .join("\n")
        )
        expect "{told}\n{ways[0]}" == "{told}\n{ways[1]}"
      }

      expect reply_to(session, "go to {room}").contains("Stairs lead")
    }
  }
}

test "the door to a room that has one is that door, whatever it was behind" {
  sentence = each(
    "Behind the wardrobe was the door to the parlour.",
    "The door to the parlour was behind the wardrobe.",
    "The door to the kitchen was behind the piano.",
  )
  expect tour_without(boxed_house(), sentence).cut_text("porch").0
    == tour_without(boxed_house(), "").cut_text("porch").0
  expect not reply_to(boxed_house(), sentence).contains("with the wardrobe")
  expect not reply_to(boxed_house(), sentence).contains("with the piano")
}

test "a door that only shares a sentence with what's behind furniture claims nothing" {
  sentence = each(
    "The hall had a mirror behind the wardrobe and a door to the pantry.",
    "The hall had a mirror behind the wardrobe, a door to the pantry and a rug.",
    "The hall had a door to the pantry and a mirror behind the wardrobe.",
    "The hall had a door to the pantry and, behind the wardrobe, a mirror.",
    "In the hall I hid behind the wardrobe by a door to the pantry.",
    "In the hall a door to the pantry was beside the wardrobe.",
  )
  expect reply_to(boxed_house(), sentence).contains("The pantry: next to the hall")
}

test "stairs aren't behind furniture that someone only passes or watches them from" {
  sentence = each(
    "I ran past the piano to the stairs.",
    "I ran down the stairs past the piano.",
    "The stairs went up past the piano.",
    "Behind the piano I could see the stairs.",
    "I watched the stairs from behind the piano.",
    "I hid behind the piano and watched the stairs.",
  )
  start = boxed_house("Stairs led up from the hall to the landing.")
  expect reply_to(start, sentence) == "[9] The parlour: with the upright piano."
}

test "a door behind the wardrobe is asked about if it's given another side than the secret room's" {
  east = "Behind the wardrobe, a door led east to the pantry."
  expect reply_to(boxed_house(), east)
    == "[8] I can't make that fit even by itself, so it's set aside. How else could you put it?"
  expect not reply_to(boxed_house(), "{east}\nrooms").contains("pantry")
  expect reply_to(boxed_house(), east.replace("east", "west")).lines().first_items(2) == [
    "[8] The pantry: west of the hall.",
    "The secret room behind the walnut wardrobe draws back to make space for the pantry.",
  ]
}

test "a door behind the wardrobe puts even a cellar there, unless it leads down" {
  level = reply_to(boxed_house(), "Behind the wardrobe was a door to the cellar.")
  expect level.lines().first_items(2) == [
    "[8] The cellar: west of the hall.",
    "The secret room behind the walnut wardrobe draws back to make space for the cellar.",
  ]
  down = reply_to(boxed_house(), "Behind the wardrobe, a door led down to the cellar.")
  expect down.lines()[0] == "[8] The cellar: downstairs from the hall."
  expect not down.contains("draws back") and not down.contains("gives way")
}

test "a room or a door behind furniture that hides nothing is in the wall that it stood against" {
  sentence = each("Behind the piano was a pantry.", "Behind the piano was a door to the pantry.")
  start = after("The den had a piano against the north wall.")
  expect reply_to(start, sentence) == "[2] The pantry: next to the den."
  expect reply_to(start, "{sentence}\ngo to the pantry").ends_with("A door leads south to the den.")
}
