// Reads "behind the piano was a pantry", where the piano hides no secret room.
part of claiming

// A room of the writer's that's behind a piece of furniture. `rest` is the clause without that.
pub data Annex { room: Mention, furniture: Furnishing, rest: List<Phrase> }

// It isn't in "behind the piano I could hear the den".
fn Scene.is_put_there(self, rest: [Phrase], mention: Mention) -> Bool {
  :noun(noun) = rest[mention.at]
    else return rest is [:word("it"), verb]
      and verb.is_word("{copulas} lay")
      and mention.room != stand_in

  cue = if cue_before(rest, mention.at) is some(at) { rest[at] } else { :word(",") }
  is_secret_room(noun)
    or (mention.role is :plain
      and not is_vague(noun, @rooms)
      and (is_aside(cue) or cue.is_word("{copulas} {vocabulary.placing_verbs} and with")))
}

pub fn Scene.find_annex(self, phrases: [Phrase]) -> Annex? {
  for behind in @behind_words(phrases) {
    if behind.is_setting or @hidden_by(behind.noun, behind.room) is not none { continue }
    furniture = @furniture(behind) else continue

    // It's the pantry in "the secret room behind the piano was the pantry".
    for start in [if behind.is_described { behind.start - 1 } else { behind.start }, behind.start] {
      rest = phrases[..start] + phrases[behind.end..]
      room = copy @mentions(rest)
          .first_where(each => each.room != furniture.room and @is_put_there(rest, each))
        else continue
      return Annex { room, furniture, rest }
    }
  }

  none
}

// There's none if the rest of the clause has a door that leads there.
pub fn Annex.links(self) -> List<Link> {
  if @room.role is :target { return [] }
  [Link { from: @furniture.room, to: @room.room, likely_side: @furniture.thing.wall }]
}
