fn first_noun(sentence: Str) -> Noun? { (try Words.of(sentence).noun_at(0)).0 }

test "a noun phrase ends where the rest of the sentence begins" {
  (sentence, written) = each(
    ("The kitchen overlooked fields", "kitchen"),
    ("The kitchen faces south", "kitchen"),
    ("A small, dark and narrow room, with a bed", "small, dark and narrow room"),
    ("A big stuffed heron glared at us", "big stuffed heron"),
    ("A Singer sewing machine stood there", "Singer sewing machine"),
    ("A jar of pearl buttons and a kettle", "jar of pearl buttons"),
    ("A row of coats hung there", "coats"),
    ("The back bedroom twelve by ten", "back bedroom"),
    ("A photograph of my father", "photograph"),
  )
  expect first_noun(sentence)?.written == written
}

expect first_noun("My sister's room") == Noun {
  article: :definite,
  owner: "your sister's",
  words: ["sister's", "room"],
  written: "sister's room",
}

expect first_noun("Two bedrooms") is some(Noun { article: :indefinite, count: 2, .. })
expect first_noun("The") is none
expect first_noun("Was it?") is none

test "an owner's name takes in no more than the name" {
  (sentence, name) = each(
    ("Later Mary's room was mine", "Mary's"),
    ("It's Aunt Mary's room", "Aunt Mary's"),
    ("During the war Mum's room was shut", "Mum's"),
    ("In my memory Aunt Mary's room is huge", "Aunt Mary's"),
    ("My sister shared Mary's room", "Mary's"),
    ("My mother swept grandma's room", "grandma's"),
    ("Our cat liked Mary's room", "Mary's"),
    ("Examine Mary's piano", "Mary's"),
    ("A small maid's room", "maid's"),
    ("A 12 by 10 foot maid's room", "maid's"),
    ("The little girl's room", "little girl's"),
    ("My piano teacher's room", "piano teacher's"),
    ("A door led to grumpy Uncle Joe's room", "grumpy Uncle Joe's"),
    ("It had a grandfather clock and Mum's chair", "Mum's"),
    ("It had a Hoover and Anne's chair", "Anne's"),
    ("Newspapers and Dad's pipe lay there", "Dad's"),
    ("It had a portrait of Grandma and Grandpa's clock", "Grandpa's"),
    ("We lived in Leeds and Tom's room was cold", "Tom's"),
    ("I shared it with my sister and my brother's room was next door", "brother's"),
    ("North of Mum & Dad's room was a den", "Mum and Dad's"),
    ("I remember the bed in Mum and Dad's room was huge", "Mum and Dad's"),
    ("My big brother and little sister's room", "big brother and little sister's"),
  )
  expect Words.of(sentence).written.filter(word => is_possessive(word.lower_ascii())) == [name]
}
