// The commands that are no part of the conversation, so the session never sees them.
import ./english { ends_in_full_stop }

pub type Errand =
  | quit
  | tour
  | keep_as(name: Text)
  | write_to(name: Text)
  | nameless(order: Text)  // "Keep as" or "write to", and no more.

const marks = ascii_set("?!")

pub fn errand_in(line: Str) -> Errand? {
  if line.words().list() is [verb, particle, name] and not ends_in_full_stop(line) {
    order = "{verb} {particle}".lower_ascii()
    if order == "keep as" { return :keep_as(name) }
    if order == "write to" { return :write_to(name) }
  }

  if line.words().list() is [verb, particle] {
    order = "{verb} {particle.trim_end_chars(marks)}".lower_ascii()
    if order is "keep as" | "write to" { return :nameless(order) }
  }

  [word] = english.words(line) else return none
  match word.lower_ascii() {
    "quit" | "exit" | "q" => :quit
    "tour" => :tour
    else => none
  }
}
