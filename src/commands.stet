// Tells a command from a line of description.
import ./nouns { Words }

pub type Command = help | quit | recall | doubt(Int) | trust(Int) | answer(Int)

// Returns none for a line of description.
pub fn command_in(line: Str) -> Command? {
  if line.trim() == "?" { return :help }
  words = Words.of(line).lower
  match words.map(word => word[..]) {
    ["help"] => :help
    ["quit" | "exit" | "q"] => :quit
    ["recall"] => :recall
    ["doubt", number] => :doubt(try number.to_int())
    ["trust", number] => :trust(try number.to_int())
    [number] => :answer(try number.to_int())
    else => none
  }
}
