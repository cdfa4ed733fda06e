fn read(text: Str) -> Measure? { measure_at(english.words(text).flat_map(pieces)) }

fn extent_of(text: Str) -> Extent? { (try read(text)).extent }

test "the usual ways to give a size" {
  text = each(
    "twelve by ten",
    "about 12 x 10 feet",
    "12x10ft",
    "12' by 10'",
    "12'x10'",
    "twelve-by-ten",
    "a dozen feet by ten",
    "12 feet long and maybe 10 wide",
    "3.7m by 3",
    "five paces by four",
  )
  expect extent_of(text) == :measured(if text.contains("paces") { 13 } else { 12 }, 10)
}

expect extent_of("twenty-four feet square") == :measured(24, 24)
expect extent_of("two and a half yards each way") == :measured(8, 8)
expect extent_of("twenty feet long and dark") == :measured_one_way(20)
expect read("ten by ten with a rug")?.word_count == 3

test "other numbers aren't sizes" {
  expect read(
    each(
      "two chairs",
      "two square tables",
      "100 square feet",
      "6 by 4 inches",
      "ten feet high",
      "two long rugs",
      "",
    )
  ) is none
}

test "a size that no room has is noticed" {
  expect read(each("0 by 5", "10,001 by 5", "99999999999999999999999 by 5"))
    is some(Measure { extent: none, .. })
}

test "a number after the feet isn't always inches" {
  rest = each(
    ", two windows",
    " and two windows",
    " two doors on",
    ", 6 inches below it",
    " 40 years ago",
  )
  expect read("10 by 12 feet{rest}") == Measure { extent: :measured(10, 12), word_count: 4 }
}

expect pieces("12-inch") == ["12-inch"]
expect extent_of("12 feet 6 1/2 inches by 10 ft 5 3/4 in") == :measured(13, 10)
