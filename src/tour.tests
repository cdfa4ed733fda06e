import ./visit_helpers { after, boxed_house, readme_house, reply_to }

test "each room has a paragraph, and each secret room follows the one that it opens off" {
  session = boxed_house("look behind the wardrobe\nIt was tiny.")
  behind_stove = reply_to(session, "look behind the stove in the kitchen").cut_text("overheard").1
    else panic("the room is furnished")
  curios = behind_stove.lines().filter_map(line => line.strip_prefix("  "))
  expect curios.size == 2 and behind_stove.contains("The way out is east")
  expect session.tour() == [
    "The hall is where the tour begins. "
      + "The hall was long and narrow, with a grandfather clock and a walnut wardrobe.",
    "A secret room lies behind the walnut wardrobe, west from the hall. "
      + "It has furnished itself from what it overheard. "
      + "An upright grandfather clock with a row of yellowed keys. "
      + "A walnut piano that breathes out mothballs and snow. "
      + "A piano that casts the shadow of a grandfather clock. It was tiny.",
    "The parlour is west from the hall. "
      + "On the left was the parlour, about fifteen by twelve feet. It had an upright piano.",
    "The kitchen is north from the hall. "
      + "The kitchen was at the end of the hall. There was an iron stove and a stuffed heron.",
    "Another secret room is hidden behind the iron stove, west from the kitchen. "
      + "It has furnished itself from what it overheard. {curios.join(" ")}",
    "The dining room is west from the kitchen. "
      + "The dining room was between the kitchen and the parlour.",
  ]
}

test "what belongs to no room opens the tour, and what's set aside closes it" {
  session = after("""
    We lived at 14 Albion Road. The hall had a clock. Stairs led up from the hall to the landing.
    The study had a globe. The kitchen was north of the hall. The nursery was east of the landing.
    The kitchen was south of the hall.
    """)
  expect session.tour() == [
    "We lived at 14 Albion Road.",
    "The hall is where the tour begins. The hall had a clock.",
    "The kitchen is north from the hall. The kitchen was north of the hall.",
    "The landing is up the stairs from the hall. Stairs led up from the hall to the landing.",
    "The nursery is east from the landing. The nursery was east of the landing.",
    "The study is somewhere in the house, but you don't remember the way. The study had a globe.",
    "You are less sure of the rest. The kitchen was south of the hall.",
  ]
}

test "sentences are toured even if there's no room" {
  expect after("").tour().is_empty()
  expect after("We were happy.\nWe were happy.\nThe hall was long.\ndoubt 3").tour()
    == ["We were happy. We were happy.", "You are less sure of the rest. The hall was long."]
}

test "a bare answer about the box is left out, however it's given, and even if it's doubted" {
  answer = each(
    "yes",
    "y",
    "Yes.",
    "Yes, it was.",
    "look\nYes!",
    "yes\ndoubt 7",
    "Yes. The hall was cold.",
    "no",
    "No.",
    "No, it wasn't.",
    "No.\ndoubt 7",
    "No. The hall was cold.",
  )
  text = after("{readme_house}\n{answer}").tour().join(" ").replace("no bigger than a thimble", "")
  expect not english.words(text.lower_ascii()).any(word => word is "yes" | "y" | "no" | "sure")
  expect text.contains("The hall was cold.") == answer.contains("cold")
}

test "a yes or no stays if it says more, or answered nothing" {
  lines = each("Yes, it was a plain box.", "No, it rambled.", "yes\nYes.", "no\nNo.")
  text = after("{readme_house}\n{lines}").tour().join(" ")
  expect text.count(lines.cut('\n').1 else lines) == 1
}

test "what was said of a secret room that has gone opens the tour" {
  expect boxed_house("look behind the wardrobe\nIt was tiny.\ndoubt 7").tour()[0] == "It was tiny."
}

test "a secret room with nothing next door is bare" {
  expect after("The hall was 10 by 10. The house was 10 by 20.").tour()[2].ends_with(" It's bare.")
}
