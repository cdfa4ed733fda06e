// The words that name a room, and what such a room is usually like.

// The usual size is in squares. It's only a first guess, for a room whose size wasn't given.
pub table Kind | width: Int | depth: Int | words: Str {
  passage      | 3          | 9          | "hall hallway corridor passage passageway landing gallery"
  living       | 8          | 7          | "lounge parlour parlor salon den library conservatory sunroom garage"
  kitchen      | 6          | 7          | "kitchen workshop studio playroom courtyard"
  private      | 6          | 6          | "room bedroom nursery study office"
  service      | 4          | 4          | "bathroom washroom scullery laundry porch foyer vestibule lobby entryway mudroom snug storeroom boxroom"
  nook         | 2          | 3          | "pantry larder closet toilet lavatory loo cloakroom alcove nook"
  loft         | 9          | 6          | "attic loft garret"
  cellar       | 7          | 6          | "cellar basement"
}

// Takes a word, or a name that ends with one, such as "the back kitchen".
pub fn kind_of(name: Str) -> Kind? {
  noun = try name.words().last()
  for kind in Kind.all {
    if kind.words.words().has(noun) { return kind }
  }

  none
}

expect kind_of("your sister's bedroom") == :private
expect kind_of("the kitchen table") is none
