// Tells a command from a line of description.
import ./english { is_among }
import ./grid { Direction }
import ./nouns { Noun, Words }
import ./vocabulary { going_verbs, is_verb, looking_verbs, shifting_verbs }

pub type Move =
  | look
  | step(Direction)
  | go_to(Noun)
  | go_behind(Noun, room: Noun?)
  | go_back
  | examine(Noun, room: Noun?)
  | unclear

pub type Command =
  | help
  | recall
  | rooms
  | doubt(Int)
  | trust(Int)
  | answer(Int)
  | yes
  | no
  | unknown
  | move(Move)

fn direction_of(word: Str) -> Direction? {
  match word {
    "n" | "north" => :north
    "e" | "east" | "right" => :east
    "s" | "south" => :south
    "w" | "west" | "left" => :west
    "u" | "up" | "upstairs" => :up
    "d" | "down" | "downstairs" => :down
    else => none
  }
}

const particles = "to into in at through back"

// The room in "look behind the wardrobe in the hall", given the thing and the word after it. "Open
// shelves in the kitchen" and "I open the window in the morning" are descriptions.
fn room_after(words: Words, thing: Noun, at: Size) -> Noun? {
  is_order = thing.is_definite() and not is_among(words.at(0), "i behind")
  if not is_order or not is_among(words.at(at), "in on") { return none }
  (room, end) = try words.noun_at(at + 1)
  if end == words.lower.size { room } else { none }
}

fn move_in(words: Words) -> Move? {
  start = if words.at(0) == "i" { 1 } else { 0 }
  (verb, rest) = (words.at(start), words.lower[min(start + 1, words.lower.size)..])
  if rest.is_empty() and direction_of(verb) is some(side) { return :step(side) }
  if rest.is_empty() and is_among(verb, "back out leave") { return :go_back }

  // "Open shelves lined the walls" and "Behind the stove, a pantry" are descriptions.
  is_behind = words.at(start + 1) == "behind" and is_among(verb, "{going_verbs} {looking_verbs}")
  if is_behind or is_among(verb, "behind {shifting_verbs}") {
    (noun, end) = try words.noun_at(if is_behind { start + 2 } else { start + 1 })
    if end == words.lower.size { return :go_behind(noun, none) }
    return :go_behind(noun, try room_after(words, noun, end))
  }

  // "Walk-in closets were rare" and "Look, it was a small house" are descriptions.
  is_going = is_among(verb, going_verbs)
  if not (is_going or is_among(verb, looking_verbs)) or rest.any(is_verb) { return none }
  if not is_going and (rest.is_empty() or rest == ["around"]) { return :look }
  if is_going and (rest == ["back"] or rest == ["out"]) { return :go_back }

  plain = rest.filter(word => not is_among(word, "{particles} the stairs"))
  if is_going and plain is [word] and direction_of(word) is some(side) { return :step(side) }

  var at = start + 1
  while is_among(words.at(at), particles) { at += 1 }
  (noun, end) = words.noun_at(at) else return if rest.size <= 2 { :unclear } else { none }

  if end == words.lower.size {
    return if is_going { :go_to(noun) } else { :examine(noun, none) }
  }

  // "I walk into the kitchen, where a stove glows" is a memory, and has to be kept.
  if is_going { none } else { :examine(noun, try room_after(words, noun, end)) }
}

// Returns none for a line of description.
pub fn command_in(line: Str) -> Command? {
  if line.trim() == "?" { return :help }
  words = Words.of(line)
  match words.lower.map(word => word[..]) {
    ["help"] => :help
    ["recall"] => :recall
    ["rooms" | "map"] => :rooms
    ["where", "am", "i"] => :move(:look)
    ["yes" | "y"] | ["yes", "it", "was"] | ["yes", ",", "it", "was"] => :yes
    ["no"] | ["no", "it", "wasn't"] | ["no", ",", "it", "wasn't"] => :no
    ["doubt", number] => :doubt(try number.to_int())
    ["trust", number] => :trust(try number.to_int())
    [number] if number.to_int() is some(n) => :answer(n)
    ["was"] if line.trim().has(' ') => none  // "Must have been" is more than one word.
    _ if english.sentences(line).size > 1 => none
    [_] if not line.trim().ends_with(".") =>
      move_in(words).map(move => Command.move(move)) else :unknown
    else => :move(try move_in(words))
  }
}
