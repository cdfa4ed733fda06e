import ./nouns { Words }

fn noun(text: Str) -> Noun {
  (Words.of(text).noun_at(0) else panic("no noun in {text}")).0
}

fn rooms_called(names: [Text]) -> List<KnownRoom> {
  facts.known_rooms(names.map(name => facts.Fact.room(name)))
}

test "rooms are told apart by their owners and positions, and not by how they looked" {
  known: List<Text> = [
    "the kitchen",
    "the hall",
    "your sister's bedroom",
    "the dining room",
    "the closet",
  ]
  (text, name) = each(
    ("my mother's cold kitchen", "the kitchen"),
    ("a kitchen", "the kitchen"),
    ("the back kitchen", "the back kitchen"),
    ("the hallway", "the hall"),
    ("the bedroom", "your sister's bedroom"),
    ("my sister's room", "your sister's bedroom"),
    ("my little bedroom", "your bedroom"),
    ("the blue room", "the blue room"),
    ("our big dining room", "the dining room"),
    ("grandma's room", "Grandma's room"),
    ("another closet", "the second closet"),
  )
  expect room_name(noun(text), rooms_called(known), none) == name
}

expect room_name(
  noun("the bedroom"),
  rooms_called(["your bedroom", "the spare bedroom"]),
  "your bedroom",
) == "your bedroom"

expect is_vague(noun("this cold room")) and not is_vague(noun("the sewing room"))

test "a thing keeps the writer's words in its name" {
  horses = thing_of(noun("my father's old Dutch rocking horses"))
  expect horses == Thing {
    name: "your father's old Dutch rocking horses",
    noun: "rocking horse",
    quality: "old",
  }

  expect could_be(noun("the old horse"), horses) and not could_be(noun("the red horse"), horses)
}
