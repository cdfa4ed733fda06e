expect errand_in(each("quit", " Quit. ", "EXIT", "q!")) == :quit
expect errand_in(each("tour", "Tour.")) == :tour

test "a file's name is one word, taken as typed" {
  name = each("Home.txt", "../My_House", "/a/b.c", "Mum's", "12x10", "café?", "\"a\"", "quit", "-")
  expect errand_in("keep as {name}") == :keep_as(name)
  expect errand_in(" Write  TO\t{name} ") == :write_to(name)
}

test "with no name and no full stop, it lacks a name" {
  ending = each("", " ", "?", "!")
  expect errand_in("keep as{ending}") == :nameless("keep as")
  expect errand_in(" Write\t TO{ending}") == :nameless("write to")
}

test "with several words, or a full stop, it's a sentence" {
  rest =
    each(".", " .", " Granny.", " home.txt. ", " \"Granny.\"", " quiet as a mouse", " my home.txt")
  expect errand_in("{each("keep as", "write to")}{rest}") is none
}

expect errand_in(each("", "tour the house", "I quit.", "look")) is none
