// Reads "behind the piano was a pantry", where the piano hides no secret room.
import ./hidden { Hidden, RoomOrWay }
import ./mentions { Mention, cue_before }
import ./naming { is_vague }
import ./phrases { Phrase, is_aside }
import ./scene { Scene, is_secret_room, stand_in }
import ./vocabulary { copulas }

// It isn't in "behind the piano I could hear the den".
fn is_put_there(rest: [Phrase], mention: Mention, scene: Scene) -> Bool {
  :noun(noun) = rest[mention.at]
    else return rest is [:word("it"), verb]
      and verb.is_word("{copulas} lay")
      and mention.room != stand_in

  cue = if cue_before(rest, mention.at) is some(at) { rest[at] } else { :word(",") }
  is_secret_room(noun)
    or (mention.role is :plain
      and not is_vague(noun, scene.rooms)
      and (is_aside(cue) or cue.is_word("{copulas} {vocabulary.placing_verbs} and with")))
}

pub fn find_annex(phrases: [Phrase], scene: Scene) -> Hidden? {
  for behind in scene.behind_words(phrases) {
    if behind.is_setting or scene.hidden_by(behind.noun, behind.room) is not none { continue }
    furniture = scene.furniture(behind) else continue

    // It's the pantry in "the secret room behind the piano was the pantry".
    for words in [behind.with_space(), behind] {
      rest = words.cut_from(phrases)
      mentions = scene.mentions(rest)
      annex = mentions.first_where(
        each => each.room != furniture.room and is_put_there(rest, each, scene)
      ) else continue
      what: RoomOrWay = if annex.role is :target { :reached_room } else { :room(annex.room) }
      return Hidden { what, furniture, secret: none, rest }
    }
  }

  none
}
