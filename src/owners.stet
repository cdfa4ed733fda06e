// Compares owners, who are written as the program says them: "Aunt Mary's", "your big brother's",
// "the maid's", or just "your". An empty text is nobody.
import unicode
import ./english { is_among }
import ./vocabulary { is_listed_adjective }

// The writer as an owner, who is the "my" in "my den".
pub const writer = "your"

pub fn is_possessive(word: Str) -> Bool {
  (word.ends_with("'s") or word.ends_with("s'"))
    and not is_among(word, "it's that's there's here's he's she's what's where's let's")
}

// So that "Mr" is "Mr.", and "Jones'" is "Jones's".
pub fn bare(word: Str) -> Text { word.trim_suffix("'s").trim_suffix("'").replace(".", "") }

// The owner that the name of a room or a thing begins with.
pub fn owner_in(name: Str) -> Text {
  words = name.words().list()
  last = words.find_last_where(word => word == writer or is_possessive(word.lower_ascii()))
    else return ""
  words[..last + 1].join(" ")
}

// The words that tell one owner from another. "Mum" and "my mum" are the same person, and an "in
// law" always has its hyphens.
pub fn key_words(owner: Str) -> List<Text> {
  if owner == writer { return [owner] }
  words = unicode.lower(owner).replace(",", "").words().filter(word => word is not "your" | "the")
  var key = " {words.map(bare).join(" ")} "
  for ending in ["law ", "laws "] {
    for joint in [" in ", "-in ", " in-"] { key = key.replace("{joint}{ending}", "-in-{ending}") }
  }

  key.words().map(word => Text(word))
}

// Whether the words are all in `whole`, in the same order.
fn is_part_of(words: [Text], whole: [Text]) -> Bool {
  var found = 0
  for word in whole {
    if words.get(found) == word { found += 1 }
  }

  found == words.size
}

// How many other people a name speaks of. "My mother's" isn't short for "my mother's friend's", or
// for "his mother's".
fn depth(person: Str) -> Int {
  person.lower_ascii()
      .words()
      .filter(word => is_possessive(word) or is_among(word, "his her their")).size
    - (if is_possessive(person.lower_ascii()) { 1 } else { 0 })
}

// The writer's own parents, who are the only people to go by several names.
table Parent | names: Str {
  mother     | "mother mum mummy mom mommy mama ma parents"
  father     | "father dad daddy papa pa parents"
}

data Person { name: Text, parent: Parent? = none }

// Turns "Mum, Dad, and Joe's" into "Mum and Dad and Joe's", but leaves "my tall, bossy sister's".
fn with_and_for_commas(owner: Str) -> Text {
  if not owner.contains(" and ") { return owner }
  owner.replace(", and ", " and ")
    .words()
    .map(word => {
      before = word.strip_suffix(",") else return Text(word)
      if is_listed_adjective(before) { Text(word) } else { "{before} and" }
    })
    .join(" ")
}

// Those who share an owner's name. "My parents" are two.
fn people_in(owner: Str) -> List<Person> {
  var people = List<Person>(), whose = ""
  lower = with_and_for_commas(owner).lower_ascii()
  for name in lower.split_text(" and ") {
    word = bare(name.trim_prefix("your "))
    parents = Parent.all.filter(parent => is_among(word, parent.names))
    if parents.is_empty() {
      people.push(Person { name })
      whose = if depth(name) > 0 { name.cut_last(' ').0 } else { "" }
    } else if whose.is_empty() or name.starts_with("your ") {
      for parent in parents { people.push(Person { name, parent }) }
    } else {
      people.push(Person { name: "{whose} {name}" })  // The dad in "Tom's mum and dad's" is Tom's.
    }
  }

  people
}

fn Person.key(self) -> (Bool, Text) {
  if @parent is some(parent) { (true, parent.name) } else { (false, key_words(@name).join(" ")) }
}

pub fn is_same_owner(a: Str, b: Str) -> Bool {
  people_in(a).map(person => person.key()).sorted()
    == people_in(b).map(person => person.key()).sorted()
}

// Whether the owner is one of the writer's parents, or both.
pub fn is_parent(owner: Str) -> Bool { people_in(owner).all(person => person.parent is not none) }

fn Person.could_be(self, other: Person) -> Bool {
  if @parent is not none {
    if other.parent is not none { return @parent == other.parent }
    if key_words(other.name).any(word => is_among(word, "step foster god grand")) { return false }
  }

  depth(@name) == depth(other.name) and is_part_of(key_words(@name), key_words(other.name))
}

// "Mary's" could be "Aunt Mary's", and "Dad's" could be "Mum and Dad's".
pub fn could_be_owner(short: Str, full: Str) -> Bool {
  others = people_in(full)
  people_in(short).all(one => others.any(other => one.could_be(other)))
}

test could_be_owner {
  "Mr Smith's", "Mr. John Smith's"                            => true
  "Grandpa's", "Grandpa Joe's"                                => true
  "Martin's", "Martin Lawson's"                               => true
  "Mum's", "your mum in law's"                                => false
  "your mum's", "Mum and Dad's"                               => true
  "Aunt Mary's", "Mary's"                                     => false
  "Ann Mary's", "Mary Ann's"                                  => false
  "your", "your sister's"                                     => false
  "your sister's", "your sisters'"                            => false
  "your mother's", "your mother's friend's"                   => false
  "Mother's", "his mother's"                                  => false
  "your big sister's", "your big brother and little sister's" => false
}
