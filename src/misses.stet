// The ways for a command to come to nothing. A line that ends in a full stop is then a memory.

pub type Miss =
  | unknown_command
  | unclear_move
  | no_rooms
  | no_such_room
  | no_such_thing
  | no_such_curio
  | no_such_curio_to_move
  | no_such_sentence(number: Int)
  | unasked_sentence(number: Int)
  | unasked_yes_or_no

pub const no_rooms = "There are no rooms yet. Tell me about one."
pub const back_of_a_wall = "Behind that there's only the back of a wall."

pub fn Miss.reply(self) -> Text {
  match self {
    :unknown_command => "I don't know that command. Type \"help\", or tell me more in a sentence."
    :unclear_move => "I didn't follow that. Type \"help\" to see how to get about."
    :no_rooms => no_rooms
    :no_such_room =>
      "You haven't told me of such a room. Type \"rooms\" to see those that you have."
    :no_such_thing => "You don't remember anything like that here."
    :no_such_curio => "There's nothing like that in here, or not yet."
    :no_such_curio_to_move => back_of_a_wall
    :no_such_sentence(number) => "There's no sentence {number}. Type \"recall\" to see them all."
    :unasked_sentence(number) =>
      "I haven't asked about that one. To set it aside, type \"doubt {number}\"."
    :unasked_yes_or_no => "I haven't asked anything that takes a yes or a no."
  }
}
