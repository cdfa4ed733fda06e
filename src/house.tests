import ./facts { Link }
import ./grid { Direction }

fn joined(from: Str, direction: Direction, to: Str) -> Sentence {
  Sentence {
    text: "{to} was {direction.name} of {from}.",
    facts: [:joined(Link { from, to, direction })],
  }
}

fn house_of(sentences: [Sentence]) -> House {
  var house = House.new()
  for sentence in sentences {
    index = house.write(sentence)
    _ = house.trust(index)
  }

  house
}

test "a sentence that won't fit is kept, and its rivals are just those in its way" {
  var house = house_of([
    joined("a", :north, "x"),
    joined("a", :east, "b"),
    joined("b", :south, "y"),
    joined("b", :east, "c"),
    joined("c", :east, "z"),
    joined("c", :east, "a"),
  ])
  expect house.sentences.size == 6 and not house.trusted.has(5)
  expect house.rivals(5) == [1, 3]

  house.doubt(3)
  expect house.trust(5)
  expect not house.trust(3)
}

test "a sentence that contradicts itself has no rivals" {
  expect house_of([joined("a", :east, "b"), joined("a", :east, "a")]).rivals(1).is_empty()
}

test "a room goes when the only sentence about it is doubted, and the rest stay put" {
  var house = house_of([joined("a", :east, "b"), joined("b", :east, "typo")])
  before = copy house.plan.rooms
  house.doubt(1)
  expect house.plan.rooms == Map<Text, grid.Area>.of_pairs([("a", before["a"]), ("b", before["b"])])
}

test "a secret room closes when a room that shut it in is doubted" {
  names: List<Text> = ["a", "b", "c", "d", "e", "f", "g", "h"]
  sides: List<Direction> = [:east, :east, :south, :south, :west, :west, :north]
  var house = house_of(List.filled_by(7, i => joined(names[i], sides[i], names[i + 1])))
  expect house.secrets.size == 1
  house.doubt(6)
  expect house.secrets.is_empty()
}
