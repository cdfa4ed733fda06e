test "ways to move" {
  expect command_in(each("n", "North.", "go north", "I walk to the north")) == :move(:step(:north))
  expect command_in(each("up", "go upstairs", "climb up the stairs")) == :move(:step(:up))
  expect command_in(each("go to the kitchen", "enter kitchen", "Go back into the kitchen"))
    is some(:move(:go_to(_)))
}

test "a description may begin like a command" {
  line = each(
    "North of the hall was a den.",
    "Look, it was a small house.",
    "I ran to the den.",
    "Go north. Then a den.",
    "Open shelves lined the walls.",
    "Behind the stove, a pantry.",
    "Open shelves in the kitchen.",
    "Behind the stove in the kitchen.",
    "I open the window in the morning.",
    "I walk into the kitchen, where a stove glows.",
    "I look back on it with love.",
  )
  expect command_in(line) is none
}

expect command_in("xyzzy") == :unknown and command_in("Mothballs.") is none
expect command_in("Where am I?") == :move(:look)
