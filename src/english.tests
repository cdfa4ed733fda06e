expect sentences(" It was 12 ft. by 3.5  m.  Mrs. Ash said “Out!” Why?")
  == ["It was 12 ft. by 3.5  m.", "Mrs. Ash said “Out!”", "Why?"]

expect sentences("It was 9 by 8 ft. 3 chairs stood there. We went in. it was cold.").size == 4

expect words("My parents’ well-worn rug (3.5×2); 'café'.")
  == ["My", "parents'", "well-worn", "rug", ",", "3.5", "x", "2", ",", ";", "café"]

expect "shelves boxes canaries glass coats".words().map(singular)
  == ["shelf", "box", "canary", "glass", "coat"]

expect [2, 11, 22, 104].map(ordinal) == ["second", "11th", "22nd", "104th"]
expect listed(["a", "b", "c"], "or") == "a, b or c"
expect capitalized("élan") == "Élan"

test "cutting a line into sentences loses nothing but space" (line: Text) {
  found = sentences(line)
  expect found.all(sentence => line.contains(sentence))
  expect found.join(" ").words().list() == line.words().list()
}

expect "shelf box canary toy".words().map(plural) == ["shelves", "boxes", "canaries", "toys"]
