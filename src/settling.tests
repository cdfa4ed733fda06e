// Goes into secret rooms, goes on with the house, and sees what's there afterward.
import ./session { Session }
import ./visit_helpers { after, boxed_house, continued, readme_house, reply_to }

const wardrobe = "look behind the wardrobe in the hall"
const stove = "look behind the stove in the kitchen"
const sideboard = "The dining room had a sideboard."
const sofa = "The parlour had a sofa."

const keyed_clock = "An upright grandfather clock with a row of yellowed keys."
const walnut_piano = "A walnut piano that breathes out mothballs and snow."

const first_three: List<Text> = [
  keyed_clock,
  walnut_piano,
  "A piano that casts the shadow of a grandfather clock.",
]

// What the room behind the wardrobe makes once there's a sideboard.
const later_three: List<Text> = [
  keyed_clock,
  "A piano that rattles its china as you pass.",
  "Something that is a walnut sideboard when you face it, and a wardrobe out of the corner of your eye.",
]

const first_two: List<Text> = [
  "A stuffed stove no bigger than a thimble, asleep on a heron that reaches the ceiling.",
  "An iron heron with a small blue flame at its heart.",
]

// The furnishings in the reply to the last of the lines.
fn shown(session: Session, lines: Str) -> List<Text> {
  reply = reply_to(session, lines)
  inside =
    reply.cut_text("a room that was never there").1 else panic("not in a secret room: {reply}")
  inside.cut_text("You remember:").0
    .lines()
    .filter_map(line => line.strip_prefix("  ").map(each => Text(each)))
}

fn is_toured(session: Session, curios: [Text]) -> Bool {
  session.tour().any(text => text.ends_with("what it overheard. {curios.join(" ")}"))
}

test "what was found stays, and look, examine and the tour agree about it" {
  way_in = each("look behind the wardrobe", "go to the secret room", "Open the wardrobe.")
  session = boxed_house("{way_in}\nback\n{sideboard}\n{sofa}")
  expect shown(session, wardrobe) == first_three and is_toured(session, first_three)
  expect reply_to(session, "{wardrobe}\nexamine the piano")
    == "It takes after the upright piano in the parlour, but it has been listening through the wall to the walnut wardrobe in the hall."
}

test "nothing is settled from outside" {
  start = boxed_house(each("", "look", "examine the wardrobe", "look behind the clock", stove))
  expect is_toured(start, first_three)
  expect shown(start, "{sideboard}\n{wardrobe}") == later_three
  expect shown(start, "{sideboard}\n{wardrobe}\n{sofa}\nlook") == later_three
}

test "a room keeps its own behind other furniture, even those made from one room's things" {
  start = boxed_house(stove)
  expect shown(start, "look") == first_two
  expect reply_to(start, sideboard).contains("coming from behind the sideboard")
  expect shown(start, "{sideboard}\nlook")
    == first_two + ["A stove with dozens of little doors, all ajar."]
  expect shown(start, "{sideboard}\nlook\n{wardrobe}") == later_three
}

const bare_room = """
  The hall was long and narrow.
  On the left was the parlour, about fifteen by twelve feet.
  The kitchen was at the end of the hall.
  The dining room was between the kitchen and the parlour.
  yes
  look behind the wardrobe in the hall
  """

const clock_of_clocks = "A grandfather clock built entirely of very small grandfather clocks."

const one_and_a_piano =
  "{bare_room}\nThe hall had a grandfather clock.\nlook\nThe parlour had an upright piano."

test "a room gains furnishings until it has three" {
  expect reply_to(after(bare_room), "look").contains("It's bare.")
  expect shown(after(bare_room), "The hall had a grandfather clock.\nlook") == [clock_of_clocks]
  three: List<Text> = [clock_of_clocks, keyed_clock, "A piano that strikes thirteen, very softly."]
  start = after(one_and_a_piano)
  expect shown(start, "look") == three and is_toured(start, three)
  settling = each("look", "back\nlook behind the clock")
  expect shown(start, "{settling}\nThe hall had a walnut wardrobe.\nlook") == three
}

test "what a room gains isn't settled until the writer goes in or looks" {
  between = each("", "examine the piano", "north", "look behind the piano", "rooms")
  expect shown(after(one_and_a_piano), "{between}\nThe hall had a walnut wardrobe.\nlook")
    == [clock_of_clocks, keyed_clock, walnut_piano]
}

test "a room doesn't gain what it has, even if one of its things has been given a wall" {
  session = boxed_house("{stove}\nThe heron stood against the north wall of the kitchen.")
  expect shown(session, "look") == first_two
}

test "a room with four furnished sides settles all four of its furnishings" {
  start = after("""
    The hall was 4 by 20 feet, with a wardrobe. The kitchen was east of the hall, 4 by 8 feet.
    It had a stove. The den was east of the kitchen, 10 by 20 feet. It had a piano.
    The study was 18 by 6 feet, and lay south of the hall and south of the den. It had a globe.
    """)
  found = shown(start, wardrobe)
  expect found.size == 4 and shown(start, "{wardrobe}\nThe hall had a clock.\nlook") == found
}

test "a furnishing is away while one of its things is doubted, and then returns" {
  start = boxed_house("{wardrobe}\ndoubt 3")
  meanwhile = shown(start, "look")
  expect meanwhile == shown(boxed_house("doubt 3"), wardrobe) and is_toured(start, meanwhile)
  expect reply_to(start, "examine the piano") == "There's nothing like that in here, or not yet."
  expect shown(start, "{sideboard}\ntrust 3\nlook") == first_three
  expect shown(start, "look\ntrust 3\nlook") == first_three + meanwhile
}

test "a furnishing is away while one of its things isn't next door, and then returns" {
  start = boxed_house("{wardrobe}\nThis was the closet.")
  expect shown(start, "look behind the piano in the parlour")
    == ["An upright piano built entirely of very small pianos."]
  expect shown(start, "{sideboard}\ndoubt 8\n{wardrobe}") == first_three
}

test "a room that closes has its own when it opens again" {
  session = boxed_house("{wardrobe}\n{stove}\ndoubt 7")
  expect not reply_to(session, "rooms").contains("Cold air")
  reopened = continued(session, "{sofa}\nThe kitchen had a table.\ntrust 7")
  expect shown(reopened, wardrobe) == first_three
  expect shown(reopened, stove).first_items(2) == first_two
}

// The study makes two more secret rooms, and wider walls run those into the one behind the
// wardrobe.
const study = "The study was east of the hall. It had a globe."
const wider_walls = "The house was 70 by 70 feet."
const clock = "look behind the clock in the hall"

test "rooms that run together show the furnishings of both, and each gets its own back" {
  start = boxed_house("{study}\n{clock}\n{wardrobe}")
  (first, second) = (shown(start, clock), shown(start, wardrobe))
  joined = continued(start, "{wider_walls}\n{each("", wardrobe, "doubt 7")}")
  expect shown(joined, wardrobe) == first + second and first != second
  parted = continued(joined, "{sofa}\nThe study had a lamp.\ntrust 7\ndoubt 10")
  expect shown(parted, clock) == first and shown(parted, wardrobe) == second
}

test "a room gets its own back from one that the writer had never been in" {
  away = each("{wider_walls}\ndoubt 10", "doubt 7\n{wider_walls}\ntrust 7\ndoubt 10")
  expect shown(boxed_house("{study}\n{wardrobe}\n{away}\n{sofa}"), wardrobe) == first_three
}

test "a room that spreads over the space of one that has gone doesn't take its furnishings" {
  start = boxed_house("{study}\n{wardrobe}\n{clock}")
  expect reply_to(start, "This was the pantry.").contains("grandfather clock gives way")
  spread = continued(start, "This was the pantry.\n{wider_walls}\ndoubt 10")
  expect shown(spread, wardrobe) == first_three
  expect shown(spread, "The study had a lamp.\ndoubt 11\n{clock}") == shown(start, "look")
}

test "a room keeps its own when it's carried upstairs, and another takes its old space" {
  start = boxed_house("The study was 4 by 4 feet.\n{stove}\n{wardrobe}")
  moved = continued(start, "The hall was upstairs.\n{sofa}\nThe kitchen had a table.")
  expect shown(moved, stove).first_items(2) == first_two

  // The rooms are laid out afresh, and the wardrobe now hides a gap on the hall's other side.
  expect shown(moved, clock) == first_three
  expect reply_to(moved, wardrobe).contains("The way out is west")
}

test "what was seen while rooms ran together is in both when they part" {
  press = "look behind the linen press in the hall"
  globe_of_globes = "A globe built entirely of very small globes."
  joined = after("{bare_room}\n{study}\n{press}\nThe study had a kettle.\n{wider_walls}")
  seen = shown(joined, "look")
  expect seen.size == 3 and seen[0] == globe_of_globes
  expect shown(joined, "look\ndoubt 9\nlook") == seen
  expect reply_to(joined, "look\ndoubt 9\nlook").ends_with("to the kitchen.")
  expect shown(joined, "look\ndoubt 9\n{press}")[0] == globe_of_globes
  expect not shown(joined, "doubt 9\nlook").has(globe_of_globes)
}

// Whether the reply says that a secret room has gone or is new, or puts the writer out of one.
fn tells_of_a_loss(reply: Str) -> Bool {
  ["is gone", "gives way", "doesn't add up", "You find yourself"].any(each => reply.contains(each))
}

test "measuring the kitchen leaves the writer behind the stove, with what they found there" {
  start = boxed_house("{stove}\nThe dining room had a table.")
  size = "The kitchen was 12 by 10 feet."
  expect not tells_of_a_loss(reply_to(start, size))
  three = shown(start, "{size}\nlook")
  expect three.size == 3 and three.first_items(2) == first_two
  expect shown(start, "{size}\nlook\ndoubt 9\nlook") == three
}

test "placing the hall leaves the writer behind the dresser, with what they found there" {
  start = after("""
    The house was 34 feet by 38.
    The lounge was 18 by 12 feet. The lounge had a table. The scullery was south of the lounge.
    The laundry was 18 by 14 feet. The laundry had a dresser. The laundry was north of the lounge.
    The hall was 16 by 12 feet.
    go to the laundry
    look behind the dresser
    """)
  place = "The hall was west of the scullery."
  expect not tells_of_a_loss(reply_to(start, place))
  expect shown(start, "{place}\nlook")[0] == "A dresser built entirely of very small dressers."
}

test "a room that's claimed whole gives way, even if its furniture goes on to hide another" {
  start = boxed_house("We had a pantry.\n{stove}")
  expect reply_to(start, each("This was the closet.", "Behind the stove was the closet.")) == """
    [9] The closet: west of the kitchen.
    The secret room behind the iron stove gives way to the closet.
    The cold air is coming from behind the iron stove in the kitchen now.
    You find yourself in the closet.
    """
  expect shown(start, "This was the closet.\n{stove}").first_items(2) == first_two
  expect shown(start, "This was the closet.\nThe kitchen had a kettle.\ndoubt 9\n{stove}")
      .first_items(2)
    == first_two
}

test "what was found behind the stove is there again when its old space has left the kitchen" {
  start = boxed_house("{stove}\nThe dining room was 6 by 15 feet.\nThe kitchen had a table.")
  expect shown(start, stove).first_items(2) == first_two
}

const diary = "I hid my diary here."

test "what was written in a secret room is read back when its furniture hides it in another wall" {
  start = boxed_house("{stove}\n{diary}\nThe dining room had a table.")
  reply = reply_to(start, "The kitchen was 12 by 10 feet.\nlook")
  expect reply.ends_with("\n  {diary}\nThe way out is south, past the iron stove, to the kitchen.")
}

test "what was written in a secret room stays with its furniture, though the furnishings move on" {
  session = boxed_house("{stove}\n{diary}\n{sideboard}")
  reply = reply_to(session, "look")
  expect reply.contains("An iron heron") and reply.contains("past the sideboard")
  expect not reply.contains(diary) and session.tour()[0] == diary
  expect reply_to(session, "look\ndoubt 9\nlook")
    .ends_with("\n  {diary}\nThe way out is east, past the iron stove, to the kitchen.")
}
