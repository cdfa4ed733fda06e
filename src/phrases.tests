fn sketched(phrase: Phrase) -> Text {
  match phrase {
    :noun(noun) => "[{noun.words.join(" ")}]"
    :word(word) => word
    :place(side) => "<{side?.name else "near"} of>"
    :way(side) => "<{side.name}>"
    :wall(side) => "<{side.name} wall>"
    :extent(_) => "<size>"
    :stairs(which, name) => "<{name}({which})>"
    else => "<{phrase}>"
  }
}

test "sentences are cut into clauses and phrases" {
  (sentence, expected) = each(
    ("To the left of the hall was the north bedroom.", "to <west of> [hall] was [north bedroom]"),
    (
      "A door in the east wall led to a 12x10 den",
      "<door(another)> in <east wall> led to <size> [den]",
    ),
    (
      "The hall was long and dark, and had a clock and a rug",
      "[hall] was <size> , / had [clock] and [rug]",
    ),
    (
      "Stairs led down to a cellar that held coal",
      "<stairs(another)> led <down> to [cellar] / held [coal]",
    ),
    (
      "The steep back staircase, which led to the stone steps",
      "<back stairs(the)> , leading to <steps(the)>",
    ),
    ("The stairs wound up", "<stairs(the)> [wound] <up>"),
    (
      "The den was to the north and the study to the east",
      "[den] was to <north> / [study] to <east>",
    ),
    (
      "The kitchen table stood right beside the stove",
      "in [kitchen] [kitchen table] stood [right] <near of> [stove]",
    ),
    (
      "Down the hall, upstairs, was a den which had a bed",
      "down <near of> [hall] , <storey(1)> , was [den] / had [bed]",
    ),
  )
  expect clauses(nouns.Words.of(sentence))
      .map(clause => clause.phrases.map(sketched).join(" "))
      .join(" / ")
    == expected
}
