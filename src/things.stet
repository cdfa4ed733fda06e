// The things that a room held, and what's known of each kind.
import ./english { is_among }
import ./grid { Direction }

// How well a thing could hide a door, from best to worst.
pub type Concealment = roomy | solid | useless

pub table Kind | concealment: Concealment | words: Str {
  wardrobe     | :roomy                   | "wardrobe armoire tallboy press"
  cupboard     | :roomy                   | "cupboard cabinet dresser sideboard hutch"
  bookcase     | :roomy                   | "bookcase bookshelf shelf"
  drawers      | :solid                   | "chest drawer bureau trunk toybox"
  mirror       | :solid                   | "mirror looking-glass"
  curtain      | :solid                   | "curtain tapestry screen drape"
  piano        | :solid                   | "piano organ harmonium pianola"
  clock        | :solid                   | "clock"
  stove        | :solid                   | "stove oven range cooker aga boiler furnace"
  fireplace    | :solid                   | "fireplace fire hearth mantelpiece heater radiator"
  fridge       | :solid                   | "fridge refrigerator icebox freezer"
  bed          | :solid                   | "bed cot crib cradle bunk"
  sofa         | :solid                   | "sofa couch settee armchair divan"
  chair        | :solid                   | "chair stool bench rocker"
  table        | :solid                   | "table counter workbench"
  desk         | :solid                   | "desk"
  bath         | :solid                   | "bath bathtub tub sink basin washstand"
  machine      | :solid                   | "machine mangle loom"
  television   | :solid                   | "television tv telly"
  picture      | :solid                   | "painting portrait picture"
  stand        | :solid                   | "stand rack hatstand"
  photograph   | :useless                 | "photograph photo poster calendar"
  radio        | :useless                 | "radio wireless gramophone player record"
  telephone    | :useless                 | "telephone phone"
  typewriter   | :useless                 | "typewriter"
  lamp         | :useless                 | "lamp chandelier lantern candle bulb nightlight"
  rug          | :useless                 | "rug carpet mat"
  quilt        | :useless                 | "quilt blanket cushion pillow eiderdown towel"
  coat         | :useless                 | "coat hat scarf dress"
  boot         | :useless                 | "boot shoe slipper"
  umbrella     | :useless                 | "umbrella"
  book         | :useless                 | "book encyclopedia atlas"
  map          | :useless                 | "map globe"
  kettle       | :useless                 | "kettle teapot pan pot saucepan"
  jar          | :useless                 | "jar bottle vase bowl cup plate tin"
  plant        | :useless                 | "plant fern geranium flower aspidistra"
  cage         | :useless                 | "cage birdcage canary parrot budgie"
  aquarium     | :useless                 | "aquarium tank goldfish"
  horse        | :useless                 | "horse"
  doll         | :useless                 | "doll bear teddy toy soldier dollhouse"
  train        | :useless                 | "train bicycle bike pram"
  barometer    | :useless                 | "barometer thermometer"
}

// Takes a singular noun, or a phrase that ends with one.
pub fn kind_of(noun: Str) -> Kind? {
  head = try noun.words().last()
  for kind in Kind.all {
    if is_among(head, kind.words) { return kind }
  }

  none
}

pub data Thing {
  name: Text,               // As in "the old rocking horses".
  noun: Text,               // As in "rocking horse".
  quality: Text? = none,    // As in "old".
  wall: Direction? = none,  // The wall that it stood against, if the writer said.
}

pub fn Thing.concealment(self) -> Concealment { kind_of(@noun)?.concealment else :useless }

expect Thing { name: "the tall grandfather clock", noun: "grandfather clock" }.concealment()
  == :solid

expect Thing { name: "the stuffed heron", noun: "heron" }.concealment() == :useless
