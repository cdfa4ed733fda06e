// One run of the program: a conversation, and the errands that the writer sends it on meanwhile.
import io
import ./errands { errand_in }
import ./misses { no_rooms }
import ./session { Session }
import ./storage

pub type Sitting { session: Session = Session.new(), pub readonly is_over: Bool = false }

pub fn Sitting.new() -> Sitting { Sitting {} }

fn refusal_text(name: Str, failure: io.Error) -> Text {
  if failure.reason is :exists {
    return "I can't use {name}, because it already exists. Choose another name."
  }

  "I can't make that file ({failure.unquoted()})."
}

fn Sitting.tour_text(self) -> Text? {
  paragraphs = @session.tour()
  if paragraphs.is_empty() { none } else { paragraphs.join("\n\n") }
}

fn Sitting.write_to(self, name: Str) -> Text {
  text = @tour_text() else return no_rooms
  storage.write_new(name, "{text}\n") catch e { return refusal_text(name, e) }
  "The tour is in {name}."
}

fn Sitting.quit(edit self) -> List<Text> {
  @is_over = true
  []
}

pub fn Sitting.respond(edit self, line: Str) -> List<Text> {
  // The session is given each line that isn't an errand, just as it was typed.
  claim before Session.respond(_, given) { given == line }
  claim if errand_in(line) is none { Session.respond returned _ }

  // An errand leaves the house, the walker, the talk and the questions as they were.
  claim if errand_in(line) is not none { identical(@session, old @session) }

  match errand_in(line) {
    none => @session.respond(line)
    some(:quit) => @quit()
    some(:tour) => [@tour_text() else no_rooms]
    some(:write_to(name)) => [@write_to(name)]
  }
}
