// Compares owners, who are written as the program says them: "Aunt Mary's", "your big brother's",
// or just "your". An empty text is nobody.
import unicode
import ./english { is_among }

pub fn is_possessive(word: Str) -> Bool {
  (word.ends_with("'s") or word.ends_with("s'"))
    and not is_among(word, "it's that's there's here's he's she's what's where's let's")
}

// So that "Mr" is "Mr.", and "Jones'" is "Jones's".
pub fn bare(word: Str) -> Text { word.trim_suffix("'s").trim_suffix("'").replace(".", "") }

// The owner that the name of a room or a thing begins with.
pub fn owner_in(name: Str) -> Text {
  words = name.words().list()
  last = words.find_last_where(word => word == "your" or is_possessive(word.lower_ascii()))
    else return ""
  words[..last + 1].join(" ")
}

// The words that tell one owner from another. "Mum" and "my mum" are the same person.
pub fn key_words(owner: Str) -> List<Text> {
  if owner == "your" { return [owner] }
  unicode.lower(owner).replace(",", "").words().filter(word => word != "your").map(bare)
}

pub fn is_same_owner(a: Str, b: Str) -> Bool { key_words(a) == key_words(b) }
