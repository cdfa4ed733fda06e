// Tries the wordings that README.md offers for sentences that are misread.
import ./visit_helpers { after, boxed_house, readme_house, reply_to }

test "each wording is read as README.md says" {
  (lines, reading) = each(
    ("The den was above the kitchen.", "The den: above the kitchen."),
    ("The porch was 6 by 2.5 feet.", "The porch: about 6 by 3 feet."),
    (
      "Mum's sewing room was cold.\nMum's back bedroom had a bed.",
      "Mum's back bedroom: with the bed.",
    ),
    (
      "Mum's bedroom was warm.\nMum's sewing room was cold.\nMum's bedroom had a bed.",
      "Mum's bedroom: with the bed.",
    ),
    ("Our dining room had a table.", "The dining room: with the table."),
    ("Behind the wardrobe, stairs led up to the attic.", "The attic: upstairs from the hall."),
    ("look behind the wardrobe\nThis was the darkroom.", "The darkroom: west of the hall."),
    ("The den was to the right of the hall.", "The den: east of the hall."),
    ("My bedroom was above the kitchen.", "Your bedroom: above the kitchen."),
    ("The study was east of the hall.", "The study: east of the hall."),
    ("The kitchen was warm, but the bedrooms were cold.", "Kept with the kitchen."),
    ("The kitchen was at the back of the house.", "Kept with the kitchen."),
    ("Mum took the guests into the hall.", "Kept with the hall."),
    ("We went into the kitchen in turn.", "Kept with the kitchen."),
    ("The kitchen was cosy.", "Kept with the kitchen."),
    ("The den was 4 by 3.25 metres.", "The den: about 13 by 11 feet."),
    ("The den was cold.\nIt was upstairs.", "The den: one floor up."),
    ("An archway led from the hall to the kitchen.", "The kitchen: next to the hall."),
    ("The front cellar was cold.\nThe back cellar was damp.", "Kept with the back cellar."),
    (
      "look behind the wardrobe\nI loved the walnut piano.",
      "Kept with the secret room behind the walnut wardrobe.",
    ),
  )
  expect reply_to(boxed_house(), lines).lines()[0].cut(' ').1 == reading
}

expect not reply_to(after(readme_house), "No, it was 30 by 40 feet.\nrooms").contains("Cold air")
