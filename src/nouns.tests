fn first_noun(sentence: Str) -> Noun? { (try Words.of(sentence).noun_at(0)).0 }

test "a noun phrase ends where the rest of the sentence begins" {
  (sentence, written) = each(
    ("The kitchen overlooked fields", "kitchen"),
    ("The kitchen faces south", "kitchen"),
    ("A small, dark and narrow room, with a bed", "small, dark and narrow room"),
    ("A big stuffed heron glared at us", "big stuffed heron"),
    ("A Singer sewing machine stood there", "Singer sewing machine"),
    ("A jar of pearl buttons and a kettle", "jar of pearl buttons"),
    ("A row of coats hung there", "coats"),
    ("The back bedroom twelve by ten", "back bedroom"),
    ("A photograph of my father", "photograph"),
  )
  expect first_noun(sentence)?.written == written
}

expect first_noun("My sister's room") == Noun {
  article: :definite,
  is_mine: true,
  words: ["sister's", "room"],
  written: "sister's room",
}

expect first_noun("Two bedrooms") is some(Noun { article: :indefinite, count: 2, .. })
expect first_noun("The") is none
expect first_noun("Was it?") is none
