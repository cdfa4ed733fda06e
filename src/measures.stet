// Reads measurements, such as "twelve by ten feet", "4m x 3.5m" and "about six paces square".
import ./english { is_among }
import ./extents { Extent, Feet }
import ./vocabulary

const ones = """
  zero one two three four five six seven eight nine ten eleven twelve thirteen fourteen fifteen
  sixteen seventeen eighteen nineteen
  """
const tens = "twenty thirty forty fifty sixty seventy eighty ninety"
const scales = "hundred thousand"
const inch_words = "inch inches in ins"
const dimensions = "wide long deep across broad"
const other_dimensions = "high tall thick"

pub const hedges = "about roughly around maybe perhaps nearly almost barely only approximately just"

table Unit | feet: F64 | words: Str {
  foot     | 1.0       | "foot feet ft"
  meter    | 3.281     | "m meter meters metre metres"
  yard     | 3.0       | "yard yards yd"
  pace     | 2.5       | "pace paces step steps stride strides"
}

fn unit_of(word: Str) -> Unit? { Unit.all.filter(unit => is_among(word, unit.words)).first() }

// The comma is a decimal point in "3,5", but not in "1,000".
fn digits_of(word: Str) -> F64? {
  has_decimal_comma = word.cut(',').1 is some(rest) and rest.size < 3
  "0{word.replace(",", if has_decimal_comma { "." } else { "" })}".to_float()
}

pub fn number_of(word: Str) -> F64? {
  if word.trim_prefix(".").get(0) is some('0'..='9') { return digits_of(word) }
  if ones.words().list().find(word) is some(n) { return F64(n) }
  if tens.words().list().find(word) is some(n) { return F64(20 + 10 * n) }
  if word == "dozen" { 12.0 } else { none }
}

pub fn is_measure_word(word: Str) -> Bool {
  number_of(word) is not none
    or unit_of(word) is not none
    or is_among(word, "by x square {dimensions} {scales}")
}

// Cuts up a word such as "12x10ft" or "twelve-by-ten", and leaves any other whole.
pub fn pieces(word: Str) -> List<Text> {
  var spaced = "", was_digit = false
  for c in word.lower_ascii()
      .replace("'", "ft")
      .replace("ftx", "ft x")
      .replace("inx", "in x").chars {
    is_digit = c is '0'..='9' | '.' | ','
    if is_digit != was_digit { spaced.push(' ') }
    spaced.push_char(if c == '-' { ' ' } else { c })
    was_digit = is_digit
  }

  parts = spaced.words().map(part => Text(part))
  has_feet = parts.any(part => unit_of(part) == :foot)
  is_measure = parts.all(part => is_measure_word(part) or (has_feet and is_among(part, inch_words)))
  if is_measure and parts.size > 1 { parts } else { [word] }
}

type Cursor { words: [Text], at: Size = 0 }

fn Cursor.peek(self) -> Str { @words.get(@at) else "" }

// Moves past the next word if it's in the list.
fn Cursor.skip(edit self, list: Str) -> Bool {
  is_there = is_among(@peek(), list)
  if is_there { @at += 1 }
  is_there
}

// The slash in "6 1/2" is gone by now.
fn Cursor.fraction(edit self) -> F64? {
  next = @words[@at..].first_items(3)
  if next == ["and", "a", "half"] {
    @at += 3
    return 0.5
  }

  [top, bottom] = next.first_items(2).filter_map(word => word.to_int()) else return none
  if not (0 < top < bottom <= 16) { return none }
  @at += 2
  F64(top) / F64(bottom)
}

// Reads "12.5", "twenty four" or "six and a half", or the "a" in "a hundred".
fn Cursor.simple_number(edit self) -> F64? {
  if @skip("a") and is_among(@peek(), scales) { return 1.0 }
  var value = try number_of(@peek())
  @at += 1
  if @fraction() is some(part) { return value + part }
  if value >= 20.0 and number_of(@peek()) is some(more) and more < 10.0 {
    value += more
    @at += 1
  }

  value
}

// Reads the "and twenty" in "a hundred and twenty", if there is one.
fn Cursor.remainder(edit self) -> F64 {
  var ahead = copy self
  _ = ahead.skip("and")
  value = ahead.simple_number() else return 0.0
  @at = ahead.at
  value
}

fn Cursor.number(edit self) -> F64? {
  var value = try @simple_number(), thousands = 0.0
  if @skip("dozen") { value *= 12.0 }
  if @skip("thousand") {
    thousands = value * 1000.0
    value = @remainder()
  }

  if @skip("hundred") { value = value * 100.0 + @remainder() }
  thousands + value + (@fraction() else 0.0)
}

// Reads the inches that follow some feet, as in "6 feet 6 inches" or just "six feet six".
fn Cursor.inches(edit self) -> F64? {
  for unit in inch_words.words() {
    if @peek().strip_suffix(unit) is some(digits) and number_of(digits) is some(amount) {  // "6in"
      @at += 1
      return amount
    }
  }

  var ahead = copy self
  is_joined = ahead.skip(", and")
  amount = try ahead.number()

  // The "in" isn't a unit in "ten feet six in the middle".
  is_preposition = ahead.peek() == "in"
    and is_among(ahead.words.get(ahead.at + 1) else "", vocabulary.definite_articles)
  has_unit = not is_preposition and ahead.skip(inch_words)
  next = ahead.peek()

  // The number is something else in "ten feet, 6 inches below the hall" and "ten feet two doors
  // on".
  is_other = if has_unit {
    is_joined and is_among(next, "above below higher lower wider longer narrower shorter from")
  } else {
    is_joined
      or amount >= 12.0
      or unit_of(next) is not none
      or (english.singular(next) != next and not vocabulary.ends_noun_phrase(next))
  }

  if is_other { return none }
  @at = ahead.at
  amount
}

// "In" isn't one in "twelve by ten in the old days".
fn Cursor.is_at_small_unit(self) -> Bool {
  next = @words.get(@at + 1) else ","
  is_among(@peek(), "inch inches ins cm")
    or (@peek() == "in" and is_among(next, ", ; and with {dimensions}"))
}

data Length { amount: F64, unit: Unit?, has_dimension: Bool }

fn Cursor.length(edit self) -> Length? {
  _ = @skip(hedges)
  var amount = try @number()

  // The unit comes later in "five or six metres".
  var ahead = copy self
  if ahead.skip("or to") and ahead.number() is not none { @at = ahead.at }

  unit = unit_of(@peek())
  if unit is not none { @at += 1 }
  if unit == :foot and @inches() is some(inches) { amount += inches / 12.0 }
  Length { amount, unit, has_dimension: @skip(dimensions) }
}

fn Length.feet(self, other_unit: Unit?) -> Feet? {
  Feet.of(try (@amount * (@unit else other_unit else Unit.foot).feet).round().to_int())
}

// `extent` is none if a length is less than a foot, or longer than any room.
pub data Measure { extent: Extent?, word_count: Size }

fn both_ways(one: Length, other: Length) -> Extent? {
  :measured(try one.feet(other.unit), try other.feet(one.unit))
}

// Reads the measurement that these lowercase words begin with.
pub fn measure_at(words: [Text]) -> Measure? {
  var cursor = Cursor { words }
  first = try cursor.length()
  first_end = cursor.at
  if cursor.skip("square") or (cursor.skip("each either") and cursor.skip("way side")) {
    // "Two square tables" and "100 square feet" don't give a room's side.
    if unit_of(cursor.peek()) is not none or (first.unit is none and cursor.peek().size > 3) {
      return none
    }

    return Measure { extent: both_ways(first, first), word_count: cursor.at }
  }

  cursor.at = first_end
  is_joined = cursor.skip("by x") or (first.has_dimension and cursor.skip("and ,"))
  if is_joined and cursor.length() is some(second) {
    if cursor.is_at_small_unit() { return none }
    return Measure { extent: both_ways(first, second), word_count: cursor.at }
  }

  if first.unit is none or not first.has_dimension { return none }
  Measure {
    extent: first.feet(none).map(feet => Extent.measured_one_way(feet)),
    word_count: first_end,
  }
}

// How many of these words are a length that gives no room its size, as "12 feet high" and "30 in
// long" are.
pub fn other_length_at(words: [Text]) -> Size? {
  var cursor = Cursor { words }
  length = try cursor.length()
  is_in_inches = length.unit is none and cursor.skip(inch_words)
  is_other = if is_in_inches {
    cursor.skip("{dimensions} {other_dimensions}")
  } else {
    length.unit is not none and cursor.skip(other_dimensions)
  }

  if is_other { cursor.at } else { none }
}
