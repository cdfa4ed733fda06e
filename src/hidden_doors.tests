// Tries doors and stairs that are behind furniture.
import ./session { Session }
import ./visits { after, continued, readme_house, reply_to }

fn boxed_house() -> Session { after("{readme_house}\nyes") }

test "a door behind the wardrobe leads from the hall, and claims the secret room" {
  sentence = each(
    "Behind the wardrobe was a door to the pantry.",
    "A door behind the wardrobe led to the pantry.",
    "There was a door to the pantry behind the wardrobe.",
  )
  expect reply_to(boxed_house(), sentence).lines().first_items(2) == [
    "[8] The pantry: west of the hall.",
    "The secret room behind the walnut wardrobe draws back to make space for the pantry.",
  ]
  inside = continued(boxed_house(), "{sentence}\ngo to the pantry")
  expect reply_to(inside, "look").ends_with("\nA door leads east to the hall.")
  expect reply_to(inside, "examine the wardrobe")
    == "You remember the walnut wardrobe in the hall, not here."
}

test "stairs behind the wardrobe start in the hall, and claim nothing" {
  session = continued(boxed_house(), "Behind the wardrobe, stairs led up to the attic.")
  expect reply_to(session, "go to the attic").contains("\nStairs lead down to the hall.")
  expect reply_to(session, "rooms").contains("behind the walnut wardrobe in the hall")
}
