import ./english
import ./house { Sentence }

fn short(name: Str) -> Str { name.trim_prefix("the ") }

fn shown(fact: Fact) -> Text? {
  match fact {
    :room(_) | :owned(_, _) | :kept_with(_) | :kept_behind(_) | :holds(_) => none
    :outer_walls(size) => if size is some(extent) { "house {extent}" } else { "house boxed" }
    :sized(room, :described(word)) => "{short(room)} {word.name}"
    :sized(room, extent) => "{short(room)} {extent}"
    :on_floor(room, floor) => "{short(room)} on {floor}"
    :joined(link) => "{short(link.from)} {if link.has_door { "door" } else { "wall" }} {link.direction?.name else "any"} {short(link.to)}"
    :stairs(room, name, _, _) => "{short(room)} has {name}"
    :no_door(a, b) => "{short(a)} no door {short(b)}"
  }
}

// Reads the text as if it followed "There was a hall."
fn read_all(text: Str) -> List<Fact> {
  var house = House.new(), focus = Focus {}
  for sentence in english.sentences("There was a hall. {text}") {
    reading = read_sentence(sentence, house, focus)
    index = house.write(Sentence { text: sentence, facts: reading.facts })
    expect house.trust(index)
    focus = reading.focus
  }

  house.facts
}

fn facts_in(text: Str) -> Text { read_all(text).filter_map(shown).join("; ") }

fn things_in(text: Str) -> Text {
  furnishings(read_all(text))
    .map(each => {
      wall = if each.thing.wall is some(side) { " ({side.name})" } else { "" }
      "{short(each.room)}: {short(each.thing.name)}{wall}"
    })
    .join("; ")
}

test "ways to say where a room was" {
  (text, expected) = each(
    ("The kitchen was north of the hall.", "hall wall north kitchen"),
    ("North of the hall was the kitchen.", "hall wall north kitchen"),
    ("There was a den due east of the hall.", "hall wall east den"),
    ("There was a den right off the hall.", "hall wall any den"),
    ("There was an orangery east of the hall.", "hall wall east orangery"),
    ("The room east of the hall was a den.", "hall wall east den"),
    (
      "To the north was the kitchen. On the left was a den.",
      "hall wall north kitchen; hall wall west den",
    ),
    (
      "The den was to the north and the study to the east.",
      "hall wall north den; hall wall east study",
    ),
    ("Off the hall were a den and a study.", "hall wall any den; hall wall any study"),
    (
      "The den was north of the hall and west of the study.",
      "hall wall north den; study wall west den",
    ),
    ("The den was between the hall and the study.", "hall wall any den; study wall any den"),
    ("The den was cold and lay east of the hall.", "hall wall east den"),
    (
      "The den was east of the hall. Beyond it was a porch.",
      "hall wall east den; den wall any porch",
    ),
    ("My room was above the den. The study was upstairs.", "den wall up your room; study on 1"),
    (
      "The den was east of the hall, but there was no door between them.",
      "hall wall east den; hall no door den",
    ),
  )
  expect facts_in(text) == expected
}

test "ways to say that there was a door, or stairs" {
  (text, expected) = each(
    ("A door led to the den.", "hall door any den"),
    ("A door led north from the den to the study.", "den door north study"),
    ("From the den a door opened east into the study.", "den door east study"),
    ("A door in the west wall of the den led to the study.", "den door west study"),
    (
      "The den led north to a study and east to a porch.",
      "den door north study; den door east porch",
    ),
    ("There was a door between the den and the study.", "den door any study"),
    ("The kitchen door led to a pantry.", "kitchen door any pantry"),
    ("It led to a den, which opened into a study.", "hall door any den; den door any study"),
    (
      "The den was east of the hall, with a door to the porch.",
      "hall wall east den; den door any porch",
    ),
    ("Stairs on the left led to a landing.", "hall door up landing"),
    ("Steps went down from the den to the cellar.", "den door down cellar"),
    ("It had a staircase, which led to a landing.", "hall door up landing"),
    ("The stairs were steep and led to a landing.", "hall door up landing"),
    ("The stairs were steep. They led to a landing.", "hall door up landing"),
    ("At the top of the stairs was a landing.", "hall door up landing"),
    (
      "Stairs led to a landing. My room was at the top of the stairs.",
      "hall door up landing; landing wall any your room",
    ),
  )
  expect facts_in(text) == expected
}

const den_and_study =
  "Stairs led up to a landing. The den was west of the hall. The study was north of the hall."

// The links that the text adds to a house where the study is being talked about.
fn added_by(text: Str) -> Text {
  facts_in("{den_and_study} {text}").trim_prefix(facts_in(den_and_study)).trim_prefix("; ")
}

test "the door to a room is a new one if it has a side, or a room that it leads from" {
  (text, expected) = each(
    ("The door to the den was on the left.", "study door west den"),
    ("The west door to the den was green.", "study door west den"),
    ("The door to the den was in the west wall.", "study door west den"),
    ("The door from the study to the den was green.", "study door any den"),
    ("The door to the den was in the study.", "study door any den"),
    ("The door to the den was in the hall.", "hall door any den"),
    ("The door to the den was in the west wall of the hall.", "hall door west den"),
    ("The door to the den was off the study.", "study door any den"),
    ("The door to the den was green and led from the study.", "study door any den"),
    ("The study door to the den was green.", "study door any den"),
    ("The study had the door to the den.", "study door any den"),
    ("Its door to the den was green.", "study door any den"),
    ("The other door to the den was green.", "study door any den"),
    ("The door to the den opened into the hall.", "den door any hall"),
    ("The doors to the den and the pantry were green.", "study door any pantry"),
    ("The door to the den was green and the door to the pantry was red.", "study door any pantry"),
    ("The stairs from the study to the landing were steep.", "study door up landing"),
    (
      "The doors to two bedrooms were green.",
      "study door any bedroom; study door any second bedroom",
    ),
    ("The stairs to the attic were steep.", "landing door up attic"),
    ("Beside the stairs to the landing was a door to a porch.", "study door any porch"),
  )
  expect added_by(text) == expected
}

test "other rooms and sides that come up with a known door don't make it a new one" {
  text = each(
    "The door to the den was next to the study.",
    "The door to the den was next to the study door.",
    "The door to the den was green and was next to the study.",
    "The door to the den was between the study and the landing.",
    "The door to the den was wider than the one in the study.",
    "The door to the den was the colour of the study.",
    "The doors to the den and the hall were green.",
    "A clock stood against the north wall, by the door to the den.",
    "I sat in the study and listened at the door to the den.",
    "I could see the door to the den from the study.",
    "The stairs up to the landing were steep.",
    "We ran down the stairs to the hall.",
    "The door to the den was at the foot of the stairs to the landing.",
  )
  expect "{text} {added_by(text)}" == "{text} "
}

test "a front or back door joins two rooms only if both are given" {
  (text, expected) = each(
    ("The back door led from the study to a porch.", "study door any porch"),
    ("The study's back door led to a porch.", "study door any porch"),
    ("It was cold and had a back door to a porch.", "study door any porch"),
    ("There was a back door between the study and a porch.", "study door any porch"),
    ("The front door opened into a porch.", ""),
    ("The front door was green. It opened into the hall.", ""),
    ("The front door to the hall had a mat under it.", ""),
    ("The front door opened into the hall. It led to a porch.", "hall door any porch"),
    ("The front door opened into the hall. On the right was a porch.", "hall wall east porch"),
    ("The front door opened into the hall, with a door to a porch.", "hall door any porch"),
    ("A mat lay by the back door. It led to a porch.", "study door any porch"),
    ("By the front door, stairs led to an attic.", "landing door up attic"),
  )
  expect "{text} {added_by(text)}" == "{text} {expected}"
}

test "a hatch is a room's door, but stairs are only a cellar's" {
  (text, expected) = each(
    ("A hatch led up to the loft. The hatch to the loft was stiff.", "hall door up loft"),
    ("Steps led to the cellar. The door to the cellar was locked.", "hall door down cellar"),
    (
      "Stairs led to a landing. The den was upstairs. The door to the landing was green.",
      "hall door up landing; den on 1; den door any landing",
    ),
  )
  expect facts_in(text) == expected
}

test "ways to give a size" {
  (text, expected) = each(
    ("It was long and narrow.", "hall long; hall narrow"),
    ("The den was a tiny room.", "den tiny"),
    ("The den, with its old stove, was about 12 by 10.", "den measured(12, 10)"),
    ("A door led to a 12 by 10 den.", "hall door any den; den measured(12, 10)"),
    ("East of the hall was a den, ten feet square.", "hall wall east den; den measured(10, 10)"),
    ("The hall led to a den that was huge.", "hall door any den; den huge"),
  )
  expect facts_in(text) == expected
}

test "the size or shape of something else is never given to a room, or to the house" {
  size = each("6 by 4 feet", "about six feet square")
  for pattern in [
    "The # was @.",
    "We had a #, @.",
    "We had a square #.",
    "There was a #. It was @.",
    "The house had a #, @.",
    "The house had a # @.",
    "The house had a # of @.",
    "The house had a 6 by 4 foot #.",
    "The hall had a #, @.",
    "The hall had a clock and a #, @.",
  ] {
    for thing in ["tree house", "doll's house", "Wendy house", "wash house", "garden", "table"] {
      text = pattern.replace("#", thing).replace("@", size)
      expect "{text} {facts_in(text)}" == "{text} "
    }
  }

  for house in ["Our neighbours' house", "The house next door", "The cottage opposite"] {
    expect facts_in("{house} was {size}.") == ""
  }
}

test "a room and the house keep their own sizes, whatever else comes up" {
  (text, expected) = each(
    ("The hall had a table, and measured 6 by 4.", "hall measured(6, 4)"),
    ("The hall had a closet, 6 by 4.", "closet measured(6, 4)"),
    ("The hall was a cold place, 6 by 4.", "hall measured(6, 4)"),
    ("Gran's old green house was 30 by 40 feet overall.", "house measured(30, 40)"),
    ("The house by the river was a Victorian terrace, 30 by 40.", "house measured(30, 40)"),
    ("The house was 30 by 40 feet wall to wall.", "house measured(30, 40)"),
    ("The house was a box 30 by 40.", "house boxed; house measured(30, 40)"),
  )
  expect facts_in(text) == expected
}

test "prose that only seems to lay out rooms" {
  text = each(
    "I ran from the den to the kitchen.",
    "The den faced north.",
    "The den was not north of the hall.",
    "The summers were long.",
    "The hall was warm when I was small.",
    "The table in the den was six by four.",
    "There was a piano. It was huge.",
    "The den had a piano that was huge.",
    "I grew up in the den.",
    "A clock stood at the back of the den.",
    "The den was a long way from the study.",
    "We never had a door.",
  )
  expect facts_in(text) == ""
}

expect facts.room_names(read_all("We lived on a farm three miles north of the town."))
  == ["the hall"]

expect read_sentence("The hall was 0 by 20,000 feet.", House.new(), Focus {}).has_impossible_size

test "ways to say what was in a room" {
  (text, expected) = each(
    (
      "It had a clock, two chairs and a stuffed heron.",
      "hall: clock; hall: chairs; hall: stuffed heron",
    ),
    ("In the den there was a jar of buttons.", "den: jar of buttons"),
    ("A door in the den led to a pantry full of jars.", "pantry: jars"),
    ("There was a piano by the door to the den.", "hall: piano"),
    ("In it were a clock and a pheasant under a dome.", "hall: clock; hall: pheasant"),
    ("There was a sofa right by the door.", "hall: sofa"),
    ("There was a sofa left of the harp.", "hall: sofa"),
    ("There was a poster of Mae West.", "hall: poster of Mae West"),
    ("Then you came to a den with a desk.", "den: desk"),
    ("We went into the den and sat on a sofa.", "den: sofa"),
    ("You came to a 12 by 10 den. It had a rug.", "den: rug"),
    ("I remember the passage to the den. It had a rug.", "passage: rug"),
    ("The den's sofa was green.", "den: den's sofa"),
    ("It had the den's old sofa.", "hall: den's old sofa"),
    ("A trombone was in the den.", "den: trombone"),
    ("The den was full of geraniums.", "den: geraniums"),
    ("The kitchen table was scrubbed white.", "kitchen: kitchen table"),
    ("A door led to the den, with its piano.", "den: piano"),
    ("The hall led to the den and had a clock.", "hall: clock"),
    ("A wardrobe stood against the east wall.", "hall: wardrobe (east)"),
    (
      "It had an oak chest. The den was cold. The chest stood by the north wall.",
      "hall: oak chest (north)",
    ),
    ("It had a clock. The clock in the den was slow.", "hall: clock; den: clock"),
    (
      "The den had no piano. It smelled like a stove. My mother sat in the corner with the baby.",
      "",
    ),
  )
  expect things_in(text) == expected
}

test "a height or a thickness adds no thing, and is no part of a thing's name" {
  length =
    each("twelve feet high", "2 feet thick", "3 m high", "6 ft 6 in tall", "nine inches thick")
  for (pattern, expected) in [
    ("In the hall the walls were #.", ""),
    ("The hall had a ceiling #.", ""),
    ("The hall had walls about #, and a rug.", "hall: rug"),
    ("The hall had a hedgehog #.", "hall: hedgehog"),
    ("In the hall the mirror was #.", "hall: mirror"),
    ("The hall was #, with a rug.", "hall: rug"),
  ] {
    text = pattern.replace("#", length)
    expect "{text} {things_in(text)}{facts_in(text)}" == "{text} {expected}"
  }
}

test "each thing goes by its own landmark, unless the sentence names a room" {
  (text, expected) = each(
    ("On the piano stood a vase, a lamp, and a bowl.", "den: vase; den: lamp; den: bowl"),
    ("A vase, a lamp, and a bowl stood on the piano.", "den: vase; den: lamp; den: bowl"),
    ("There was a vase on the piano and a rug under the clock.", "den: vase; hall: rug"),
    ("On the piano stood a vase, and under the clock a rug.", "den: vase; hall: rug"),
    ("On the piano stood a vase, and in the corner a stove.", "den: vase; study: stove"),
    ("There was a rug under the piano and a stove in the corner.", "den: rug; study: stove"),
    ("There was a stove in the corner and a rug under the piano.", "study: stove; den: rug"),
    ("There was a stove, and a rug under the piano.", "study: stove; den: rug"),
    ("There was a stove and a rug that lay under the piano.", "study: stove; den: rug"),
    ("There was a rug under the piano, with a vase on it.", "den: rug; den: vase"),
    ("On the piano stood a vase with a fern in it.", "den: vase; den: fern"),
    ("On the piano stood a vase with a ribbon all around it.", "den: vase; den: ribbon"),
    ("On the piano stood a vase. There was a stove.", "den: vase; study: stove"),
    ("A picture hung on the wall.", "study: picture"),
    ("On a piano stood a vase.", "study: piano; study: vase"),
    ("In the study a vase stood on the piano.", "study: vase; study: piano"),
    ("The study was cold, and on the piano stood a vase.", "study: vase"),
    ("It had a piano. On the piano stood a vase.", "study: piano; study: vase"),
    (
      "The attic had a piano. The hall was cold. On the piano stood a vase.",
      "attic: piano; attic: vase",
    ),
  )
  house = "It had a wall clock. The den had a piano. The study was north of the hall."
  expect things_in("{house} {text}") == "hall: wall clock; den: piano; {expected}"
}

test "ways to describe the outer walls" {
  (text, expected) = each(
    ("The house was square.", "house boxed"),
    ("Our house was just a plain box.", "house boxed"),
    ("We lived in a square brick house.", "house boxed"),
    ("The house was thirty feet by forty.", "house measured(30, 40)"),
    ("We lived in a cottage. It was about ten metres square.", "house measured(33, 33)"),
    ("The house had a square table. The house wasn't square. The house was small.", ""),
  )
  expect facts_in(text) == expected
}

test "\"not here but there\" says just what \"there\" does" {
  (subject, wrong, right) = each(
    ("The stairs were", "in the den", "in the hall"),
    ("The stairs were", "at the end of the den", "at the end of the hall"),
    ("The piano was", "in the den", "in the hall"),
    ("The piano was", "against the east wall", "against the north wall"),
    ("There was a piano", "in the den", "in the hall"),
    ("The study was", "north of the hall", "west of the hall"),
    ("The study was", "off the den", "off the hall"),
    ("The study was", "downstairs", "upstairs"),
    ("A door led", "to the cellar", "to the porch"),
  )
  story = "The den was east of the hall. {subject}"
  expected = "{facts_in("{story} {right}.")} / {things_in("{story} {right}.")}"
  for way in [" not # but", " not #, but", ", not #, but", "n't # but", " never # but rather"] {
    if way.starts_with("n't") and not (subject.ends_with("was") or subject.ends_with("were")) {
      continue
    }

    text = "{story}{way.replace("#", wrong)} {right}."
    expect "{text} {facts_in(text)} / {things_in(text)}" == "{text} {expected}"
  }
}

expect facts_in("The study was not north of the hall but west of it.") == "hall wall west study"

expect things_in("The den was cold. The piano was not in the den, but in the hall there was a rug.")
  == "hall: rug"

test "a denial moves \"it\" only to the room that it's about" {
  (text, expected) = each(
    ("We never sat in the hall, which had a rug.", "hall: rug"),
    ("There was no piano in the hall, but there was a rug.", "hall: rug"),
    ("It was warm, so we never used the hall. It had a rug.", "hall: rug"),
    ("We never went from the den into the hall. It had a rug.", "hall: rug"),
    ("It wasn't as big as the hall, but it had a rug.", "den: rug"),
    ("It was small and had no door to the hall. It had a rug.", "den: rug"),
    ("The den was not north of the hall. It had a rug.", "den: rug"),
    ("There was a rug, not like the one in the hall.", "den: rug"),
    ("A rug, not like the one in the hall.", "den: rug"),
    ("We never opened the attic door, and never saw the attic. It had a rug.", "den: rug"),
    ("We were never allowed in the attic. There was a rug.", "attic: rug"),
    ("I never met Mr. Hall's wife. There was no room for her. It had a rug.", "den: rug"),
  )
  expect things_in("The den was east of the hall. {text}") == expected
}

expect facts.room_names(read_all("The key to the attic was never found.")).has("the attic")

expect things_in("It had a ¾ bed.") == "hall: bed"
