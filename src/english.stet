// Small jobs on English text: cutting it into sentences and words, and putting words together.
import unicode

// Whether the word is one of a list that's written with spaces between.
pub fn is_among(word: Str, list: Str) -> Bool { list.words().has(word) }

const closers = ascii_set("\"')")

// The stop after one of these is part of the word.
const short_titles = "mr. mrs. ms. dr. st. prof. rev. fr. capt. col. maj. lt. sgt."

// As in "J." and "J.R."
fn is_initials(word: Str) -> Bool {
  word.strip_suffix(".") is some(letters)
    and letters.split('.').all(letter => letter.char_list() is [c] and unicode.is_upper(c))
}

// Whether the word is the initial in a name such as "Mr. J. Smith's".
fn is_initial_in_name(before: Str, word: Str, after: Str) -> Bool {
  is_initials(word)
    and (is_initials(after) or after.contains("'") or after.contains("’"))
    and not is_among(before, "a an")
}

const punctuation = ascii_set(".,; ")
const digits = ascii_set("0123456789")

// The stops in "12 ft. 6 in. by 10" don't end anything.
fn is_within_size(before: Str, word: Str, rest: [Str]) -> Bool {
  next = rest.first_items(2).join("")
  if word.ends_with("ft.") and next.get(0) is some('0'..='9') {
    unit = next.trim_start_chars(digits).words().first() else return false
    return is_among(unit.trim_end_chars(punctuation), "in ins inch inches by x")
  }

  amount = if word is "in." | "ins." { before } else { word }
  is_inches = (word.ends_with("in.") or word.ends_with("ins.")) and amount.get(0) is some('0'..='9')
  (word.ends_with("ft.") or is_inches) and (next.get(0) is some('a'..='z') or next.starts_with("×"))
}

fn without_closers(text: Str) -> Str {
  text.trim_end_chars(closers).trim_suffix("”").trim_suffix("’")
}

pub fn ends_in_full_stop(line: Str) -> Bool { without_closers(line.trim()).ends_with(".") }

fn ends_sentence(word: Str) -> Bool {
  bare = without_closers(word)
  (bare.ends_with(".") or bare.ends_with("!") or bare.ends_with("?"))
    and not is_among(bare.lower_ascii(), "{short_titles} approx.")
}

// The text without its spaces, tabs and line ends.
pub spec fn ink(text: [u8]) -> [u8] {
  text.filter(byte => byte is not ' ' | '\t' | '\n' | '\r' | 12)
}

spec fn is_slice_of(part: [u8], whole: [u8]) -> Bool {
  opaque
  any at in 0..=whole.size { appears_at(whole, part, at) }
}

proof fn trimming_keeps_the_ink(text: [u8]) { claim ink(text.trim()) == ink(text) }

proof fn trimming_leaves_a_slice(line: [u8], start: Int, end: Int) {
  require 0 <= start <= end <= line.size
  claim is_slice_of(line[start..end].trim(), line)

  prove appears_at(line, line[start..end].trim(), start + spaces_from(line[start..end], 0))
}

// Each sentence is a slice of the line, so only the space between sentences is left out.
pub fn sentences(line: Str) -> List<Str> {
  claim result.flat_map(sentence => ink(sentence)) == ink(line)
  claim every sentence in result { is_slice_of(sentence, line) }

  var found = List<Str>(), start = 0, end = 0
  pieces = line.split_inclusive(' ').list()
  prove pieces.sum(piece => piece.size) == line.size
  for at, word in pieces {
    invariant 0 <= start <= end <= line.size and end == pieces[..at].sum(piece => piece.size)
    invariant end < line.size or start == end
    invariant found.flat_map(sentence => ink(sentence)) == ink(line.bytes[..start])

    end += word.size
    (before, after) = ((pieces.get(at - 1) else "").trim(), (pieces.get(at + 1) else "").trim())
    goes_on = is_within_size(before, word.trim(), pieces[at + 1..])
      or is_initial_in_name(before, word.trim(), after)
    if end == line.size or (ends_sentence(word.trim()) and not goes_on) {
      proof trimming_keeps_the_ink(line.bytes[start..end])
      proof trimming_leaves_a_slice(line, start, end)
      sentence = line[start..end].trim()
      if not sentence.is_empty() { found.push(sentence) }
      start = end
    }
  }

  found
}

fn is_letter_or_digit(c: Char?) -> Bool {
  c is some(it) and (it.is_digit() or unicode.is_letter(it))
}

fn is_digit(c: Char?) -> Bool { c is some('0'..='9') }

// Keeps "father's", "parents'", "well-worn", "3.5", ".5" and "1,000" in one piece.
fn is_in_word(chars: [Char], at: Size) -> Bool {
  (before, after) = (chars.get(at - 1), chars.get(at + 1))
  match chars[at] {
    '\'' if is_digit(before) and after is some(' ' | '-') => is_digit(chars.get(at + 2))  // 6' 6"
    '\'' => is_letter_or_digit(before) and (is_letter_or_digit(after) or before == 's')
    '-' => is_letter_or_digit(before) and is_letter_or_digit(after)
    '.' => (is_digit(before) or before == ' ') and is_digit(after)
    ',' => is_digit(before) and is_digit(after)
    else => is_letter_or_digit(chars[at])
  }
}

fn fraction_words(c: Char) -> List<Text> {
  match c {
    '½' => ["1", "2"]
    '¼' => ["1", "4"]
    '¾' => ["3", "4"]
    else => []
  }
}

// The words as they were written, with "," for each pause and ";" for each longer break. A mark
// for inches is spelled out, and "6½" is read as "6 1/2" is.
pub fn words(sentence: Str) -> List<Text> {
  chars = sentence.trim()
    .replace("’", "'")
    .replace("′", "'")
    .replace("''", "\"")
    .replace("×", " x ")
    .replace(" & ", " and ")
    .char_list()
  var found = List<Text>(), word = ""
  for at, c in chars {
    is_in_short_name = match c {
      '.' => at + 1 < chars.size
        and (is_initials("{word}.") or is_among("{word.lower_ascii()}.", short_titles))
      '\'' => word.ends_with(".")
      else => false
    }

    if is_in_short_name or is_in_word(chars, at) {
      word.push_char(c)
      continue
    }

    found.push(replace(edit word, ""))
    if c is ',' | ':' | '(' | ')' | '—' | '–' { found.push(",") }
    if c is ';' { found.push(";") }
    if c is '"' | '”' | '\u{2033}' and is_digit(chars.get(at - 1)) { found.push("inches") }
    if is_digit(chars.get(at - 1)) or (chars.get(at - 1) == ' ' and is_digit(chars.get(at - 2))) {
      found.extend(fraction_words(c))
    }
  }

  found.push(word)
  found.filter(each => not each.is_empty())
}

pub fn singular(noun: Str) -> Text {
  if noun.strip_suffix("lves") is some(stem) { return "{stem}lf" }
  if noun.size > 4 and noun.strip_suffix("ies") is some(stem) { return "{stem}y" }
  if ["ches", "shes", "sses", "xes"].any(ending => noun.ends_with(ending)) {
    return noun.trim_suffix("es")
  }

  if ["ss", "us", "is"].any(ending => noun.ends_with(ending)) { return noun }
  noun.trim_suffix("s")
}

pub fn ordinal(n: Int) -> Text {
  if "first second third fourth fifth sixth seventh eighth ninth".words().get(n - 1) is some(word) {
    return word
  }

  if 11 <= n % 100 <= 13 { return "{n}th" }
  "{n}{["th", "st", "nd", "rd"].get(n % 10) else "th"}"
}

pub fn capitalized(text: Str) -> Text {
  var rest = text
  first = rest.next_char() else return ""
  "{unicode.upper_char(first)}{rest}"
}

// As in "a, b and c".
pub fn listed(items: [Text], last_joint: Str = "and") -> Text {
  if items.size < 2 { return items.join("") }
  "{items[..items.size - 1].join(", ")} {last_joint} {items[items.size - 1]}"
}

pub fn plural(noun: Str) -> Text {
  if noun.strip_suffix("lf") is some(stem) { return "{stem}lves" }
  if ["ch", "sh", "s", "x"].any(ending => noun.ends_with(ending)) { return "{noun}es" }
  if noun.strip_suffix("y") is some(stem) and not is_vowel(stem.bytes.last()) { return "{stem}ies" }
  "{noun}s"
}

fn is_vowel(letter: u8?) -> Bool { letter is some('a' | 'e' | 'i' | 'o' | 'u') }

pub fn with_article(phrase: Str) -> Text {
  "{if is_vowel(phrase.get(0)) { "an" } else { "a" }} {phrase}"
}

// As in "in the hall" and "on the landing".
pub fn in_room(room: Str) -> Text {
  "{if room.ends_with("landing") or room.ends_with("porch") { "on" } else { "in" }} {room}"
}
