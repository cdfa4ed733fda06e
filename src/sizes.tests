// Tries the ways to write a size, and what it's taken to be the size of.
import ./session { Session }
import ./visit_helpers { hall_and, reply_in_hall, tell }

test "a size in feet and inches counts" {
  (sentence, reply) = each(
    ("The porch was 12 feet 6 inches by 10 feet.", "The porch: about 13 by 10 feet."),
    ("The lounge was 12 ft 6 in by 10 ft.", "The lounge: about 13 by 10 feet."),
    (`The bathroom was 6'6" by 8'.`, "The bathroom: about 7 by 8 feet."),
    ("The study was six feet six by eight feet.", "The study: about 7 by 8 feet."),
    ("The den was 10 feet by 12 feet 3 inches.", "The den: about 10 by 12 feet."),
  )
  var session = hall_and()
  expect session.respond(sentence)[0] == "[2] {reply}"
}

test "a size is never read from just a part of what was written" {
  (size, reading) = each(
    ("one hundred and twenty by ten feet", "The hall: about 120 by 10 feet."),
    ("3,5 by 4,2 metres", "The hall: about 11 by 14 feet."),
    (`6' by 30"`, "Kept with the hall."),
  )
  var session = Session.new()
  expect tell(edit session, "The hall was {size}.") == "[1] {reading}"
}

test "the size of a tree house isn't the house's, and that of a table isn't the room's" {
  var session = hall_and()
  expect tell(edit session, "The tree house was 6 by 6 feet.") == "[2] Kept with the hall."
  expect tell(edit session, "The hall had a table, 6 by 3 feet.") == "[3] The hall: with the table."
}

test "the height of a ceiling isn't furniture" {
  var session = hall_and()
  expect tell(edit session, "The hall ceiling was 12 feet high.") == "[2] Kept with the hall."
}

test "a size that won't fit one in feet and inches is asked about" {
  var session = hall_and("The porch was 12 feet 6 inches by 10 feet.")
  expect tell(edit session, "The porch was 30 by 30 feet.").contains("least sure of: 2 or 3?")
}

const ways_to_write: List<Text> = [
  "F feet I inches",
  "F feet, I inches",
  "F feet and I inches",
  "F foot I",
  "F-foot-I",
  "F ft I in",
  "F ft. I in.",
  "Fft Iin",
  "FftIins",
  `F'I"`,
  `F' I"`,
  `F'-I"`,
  "F'I''",
  "F’I”",
  "F′ I\u{2033}",
]

test "feet and inches count just as the same length in feet does" {
  set_time_limit(120s)
  sentence = each(
    "The den was # by 10 feet.",
    "The den was about 10 by #, with a rug.",
    "The den was # x # north of the hall.",
    "The den was 4 m by # and had a rug.",
    "The den was # long and 9 feet wide.",
    "The den was # square.",
    "The den was # across.",
    "A door led to a # by # den.",
  )
  for (feet, inches) in [(12, 6), (6, 5), (20, 9), (1, 0), (0, 3), (10_000, 11)] {
    in_feet = reply_in_hall(sentence.replace("#", "{F64(feet) + F64(inches) / 12.0} feet"))
    for way in ways_to_write {
      line = sentence.replace("#", way.replace("F", "{feet}").replace("I", "{inches}"))
      expect "{line} {reply_in_hall(line)}" == "{line} {in_feet}"
    }
  }
}

// As in "two thousand one hundred and twenty-five", with `joint` for the "and".
fn spelled_out(n: Int, joint: Str) -> Text {
  small = "zero one two three four five six seven eight nine ten eleven twelve thirteen fourteen fifteen sixteen seventeen eighteen nineteen"
  tens = "zero ten twenty thirty forty fifty sixty seventy eighty ninety"
  if n < 20 { return small.words().list()[n] }
  if n < 100 {
    return "{tens.words().list()[n / 10]}{if n % 10 == 0 { "" } else { "-{spelled_out(n % 10, joint)}" }}"
  }

  (scale, name) = if n < 1000 { (100, "hundred") } else { (1000, "thousand") }
  (start, rest) = ("{spelled_out(n / scale, joint)} {name}", n % scale)
  if rest == 0 { return start }
  "{start} {if rest < 100 { joint } else { "" }}{spelled_out(rest, joint)}"
}

fn expect_same_size(written: Str, plain: Str) {
  for sentence in ["The den was # by 10 @.", "The den was 10 by # @.", "The den was # @ square."] {
    for unit in ["feet", "metres"] {
      pattern = sentence.replace("@", unit)
      line = pattern.replace("#", written)
      expect "{line} {reply_in_hall(line)}" == "{line} {reply_in_hall(pattern.replace("#", plain))}"
    }
  }
}

type DrawnNumber = Int where 1 <= it <= 9999

test "a number counts in full when it's spelled out" (n: DrawnNumber, has_and: Bool) {
  set_time_limit(120s)
  written = spelled_out(n, if has_and { "and " } else { "" })
  expect_same_size(written, "{n}")
  if written.strip_prefix("one ") is some(rest) { expect_same_size("a {rest}", "{n}") }
}

test "a number counts in full, however its fraction is written" {
  set_time_limit(120s)
  (way, plain) = each(
    ("N,5", "N.5"),
    ("N,75", "N.75"),
    ("N½", "N.5"),
    ("N ¾", "N.75"),
    ("N 1/2", "N.5"),
    ("N-1/4", "N.25"),
    ("N and a half", "N.5"),
    (".N", "0.N"),
    ("N,000", "N000"),
    ("N or 30", "N"),
    ("N to 30", "N"),
  )
  for n in [2, 9, 24] {
    expect_same_size(way.replace("N", "{n}"), plain.replace("N", "{n}"))
  }
}

test "a side in inches alone is never taken for feet" {
  inches =
    each("30 inches", "30 in", "30 in.", "30 ins", "30in", `30"`, "30”", "30\u{2033}", "30''")
  size = each("6 feet by #", "6' x #", "# by 6 feet", "# by #", "72 by #", "# long and 6 feet high")
  line = "It was {size.replace("#", inches)}"
  expect "{line} {reply_in_hall(line)}" == "{line} [2] Kept with the hall."
}
