// One run of the program: a conversation, the file that it's kept in, and the writer's errands.
import io
import ./errands { errand_in }
import ./misses { no_rooms }
import ./session { Session, greeting }
import ./storage { KeptFile }
import ./transcript { Transcript }

const how_to_keep = "To keep all of it, type \"keep as\" and the name of a new file."

pub unique type Sitting {
  session: Session = Session.new(),
  transcript: Transcript = Transcript.new(),  // Every line that the session has been given.
  file: KeptFile? = none,
  has_just_quit: Bool = false,
  pub readonly is_over: Bool = false,
}

pub fn Sitting.new() -> Sitting { Sitting {} }

fn session_after(lines: [Str]) -> Session uses nothing {
  var session = Session.new()
  for line in lines { _ = session.respond(line) }
  session
}

pub fn Sitting.kept_in(path: Path) -> Sitting {
  (file, transcript) = storage.open_house(path)
  Sitting { session: session_after(transcript.lines()), transcript, file }
}

pub fn Sitting.opening(self) -> List<Text> {
  var lines: List<Text> = if @transcript.lines().is_empty() {
    [greeting]
  } else {
    @session.welcome_back()
  }

  if @file is some(file) and file.is_cut_short() {
    lines.insert(0, "The end of the file was cut short, so I'm going on from its last whole line.")
  }

  lines
}

// Brings any file up to date, and returns what to tell the writer if that fails.
fn Sitting.keep(edit self) -> Text? {
  edit file = @file else return none
  file.catch_up(@transcript) catch e {
    @file = none
    return "I can't keep your house any longer ({e.unquoted()}).\n{how_to_keep}"
  }

  none
}

fn Sitting.converse(edit self, line: Str) -> List<Text> {
  // The line is kept only once it has an answer, so one that panics can't spoil the file.
  var reply = @session.respond(line)
  @transcript.add(line)
  if @keep() is some(warning) { reply.push(warning) }
  reply
}

fn refusal_text(name: Str, failure: io.Error) -> Text {
  if failure.reason is :exists {
    return "I can't use {name}, because it already exists. Choose another name."
  }

  "I can't make that file ({failure.unquoted()})."
}

fn Sitting.tour_text(self) -> Text? {
  paragraphs = @session.tour()
  if paragraphs.is_empty() { none } else { paragraphs.join("\n\n") }
}

fn Sitting.write_to(self, name: Str) -> Text {
  text = @tour_text() else return no_rooms
  storage.write_new(name, "{text}\n") catch e { return refusal_text(name, e) }
  "The tour is in {name}."
}

fn Sitting.keep_as(edit self, name: Str) -> Text {
  @file = storage.create_house(name, @transcript) catch e { return refusal_text(name, e) }
  "Your house is kept in {name} from now on. To come back to it, start me with that name."
}

fn Sitting.quit(edit self, is_second: Bool) -> List<Text> {
  // The file may have been taken away since the last line.
  failure = @keep()
  @is_over = is_second or @file is not none or not @session.has_sentences()
  if @is_over { return [] }
  [
    failure else "Your house isn't kept in a file.\n{how_to_keep}",
    "Or type \"quit\" again to leave without it.",
  ]
}

pub fn Sitting.respond(edit self, line: Str) -> List<Text> {
  // The session is given each line that isn't an errand, just as it was typed.
  claim before Session.respond(_, given) { given == line }
  claim if errand_in(line) is none { Session.respond returned _ }

  // Before there's a reply, the line is in the transcript, word for word. If the house was being
  // kept, the file has caught up with that, or else the reply ends by saying that it hasn't.
  claim if errand_in(line) is none {
    @transcript.text.bytes == (old @transcript).text.bytes + line.bytes + ['\n']
  }

  claim if errand_in(line) is none and old @file is not none {
    (@file is not none
        and any KeptFile.catch_up(_, kept) returned _ { kept.text == @transcript.text })
      or (@file is none and result.last() is some(warning) and warning.starts_with("I can't keep"))
  }

  claim never uses Console

  // An errand leaves the house, the walker, the talk and the questions as they were.
  claim if errand_in(line) is not none {
    identical(@session, old @session) and @transcript == old @transcript
  }

  (errand, had_just_quit) = (errand_in(line), @has_just_quit)
  if not line.is_blank() { @has_just_quit = errand is some(:quit) }
  match errand {
    none => @converse(line)
    some(:quit) => @quit(is_second: had_just_quit)
    some(:tour) => [@tour_text() else no_rooms]
    some(:keep_as(name)) => [@keep_as(name)]
    some(:write_to(name)) => [@write_to(name)]
    some(:nameless(order)) => [
      "That needs a file's name. Type \"{order}\" and the name of a new file.",
    ]
  }
}

pub fn Sitting.respond_to_garble(edit self) -> Text {
  @has_just_quit = false
  "That line isn't UTF-8, so I couldn't read it or keep it."
}
