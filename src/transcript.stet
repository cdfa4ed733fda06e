// The text of a kept house: a heading, and then each line that the session was given. The same
// lines always make the same session, so nothing else has to be kept.

const heading = "[Behind the Wardrobe: a kept house, version 1]\n"

pub type Transcript { pub readonly text: Text }

pub fn Transcript.new() -> Transcript { Transcript { text: heading } }

pub fn Transcript.add(edit self, line: Str) {
  require not line.has('\n')
  claim @text.bytes == (old @text).bytes + line.bytes + ['\n']

  @text.add("{line}\n")
}

pub fn Transcript.lines(self) -> List<Str> {
  var lines = @text.trim_prefix(heading).split('\n').list()
  _ = lines.pop()
  lines
}

pub fn may_begin_a_house(start: [u8]) -> Bool {
  heading.bytes.starts_with(start.first_items(heading.size))
}

// Returns none if it isn't a kept house. A last line that was cut short is left out.
pub fn Transcript.in_file(contents: [u8]) -> Transcript? {
  // No whole line is ever left out or changed.
  claim if result is some(found) and contents.has('\n') {
    found.text.bytes.is_prefix_of(contents) and not contents[found.text.size..].has('\n')
  }

  if not may_begin_a_house(contents) { return none }
  end = contents.find_last('\n') else return Transcript.new()
  Transcript { text: try contents[..end + 1].utf8() }
}
