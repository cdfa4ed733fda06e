test "a file that's cut anywhere gives just the lines that are whole" (typed: List<Text>) {
  lines = typed.first_items(5).map(line => line.replace("\n", "\r").first_bytes(40) + "")
    + [" Café.\r", "", heading.trim()]
  var transcript = Transcript.new(), ends = List<Int>()
  for line in lines {
    transcript.add(line)
    ends.push(transcript.text.size)
  }

  for size in 0..=transcript.text.size {
    found = Transcript.in_file(transcript.text.bytes[..size]) else panic("it's a kept house")
    expect found.lines().map(line => Text(line)) == lines[..ends.count(end => end <= size)]
    expect (found.text.size == size) == (ends.has(size) or size == heading.size)
  }
}

test "any other file isn't a kept house" {
  text = each("Dear Joan,", "\n", " ", "Behind the Wardrobe", "The hall had a clock.\n")
  expect Transcript.in_file(text) is none
}

expect Transcript.in_file(heading.replace("1", "2")) is none
expect Transcript.in_file(heading.bytes + [0xff, '\n']) is none
