// Lists of words, by the job that they do in a sentence. Each is written with spaces between.
import ./english { is_among }
import ./extents { SizeWord }
import ./grid { Direction }
import ./measures

pub const copulas = "was were is are been seemed felt measured measuring measures"

// Verbs that say where something was, or what a room held.
pub const placing_verbs = """
  had has have held holds contained contains kept stood stands hung hangs sat sits lay lies leaned
  lined filled covered remember recall put
  """

// Verbs that say that there was a way from one room to another.
pub const leading_verbs =
  "led leads lead leading opened opens opening joined joins joining connected connects linked"

const other_verbs = """
  went goes ran runs rose climbed came comes took made gave got did could would used slept ate
  read saw hid grew knew thought think smelled smelt smells looked faced lived loved be being
  """

// The verbs that commands begin with.
pub const going_verbs = "go walk run climb enter visit step"
pub const looking_verbs = "look l examine x inspect touch"
pub const shifting_verbs = "open move push pull shift search"

pub const negated_verbs = """
  isn't aren't ain't wasn't weren't hasn't haven't hadn't don't doesn't didn't can't cannot couldn't
  won't wouldn't shan't shouldn't mustn't mightn't needn't daren't oughtn't
  """
pub const negations = "no not never nor neither without {negated_verbs}"

// A door that's "off the hall" or "along the hall" is in one of the hall's own walls.
pub const within = "off along down across"

pub const comparing_words = "than like unlike as"

pub const definite_articles = "the this these those our its his her their my your"
pub const indefinite_articles = "a an another some one several many few"

// These count things without being things, as in "a row of coats".
pub const amounts =
  "pair row rows set pile piles couple lot lots sort kind flight stack stacks heap"

pub const people = "i we you he she they me us him everyone nobody someone"

// Titles and family words, which can come before a name.
pub const titles = """
  mr mrs ms miss dr doctor prof professor rev capt captain col colonel major sir lady lord nurse
  mother father mum mom mam ma mummy mommy mama dad pa daddy papa stepmother stepfather sister
  brother son daughter wife husband grandmother grandfather grandma grandpa granny gran grandad
  granddad gramps pops nan nana nanny aunt auntie aunty uncle cousin niece nephew
  """

// Other words that belong to the person who follows them, and not to what that person owned.
pub const personal = """
  big little old older oldest elder eldest young younger youngest middle twin great half step new
  dear poor late much best favourite favorite de van von der du la le
  """

// Words that often come just before a name, and may have a capital.
const lead_ins = """
  after before during since later now today even yet eventually finally originally
  actually usually mostly apparently anyway however meanwhile otherwise sadly oddly naturally
  entering leaving passing facing adjoining christmas easter sunday sundays course fact childhood
  youth mind surprise play use see yes
  """

pub fn is_never_a_name(word: Str) -> Bool {
  [lead_ins, going_verbs, looking_verbs, shifting_verbs].any(list => is_among(word, list))
}

// Words that open a sentence before a comma, as in "Nearby, Dad and Joe's room". Only long words
// can be told by their "ly", because of Sally and Emily.
const openers = """
  nearby well oh ah okay ok sorry sure indeed first second third last lastly firstly earlier soon
  afterward afterwards meantime yesterday tonight nowadays sometime mainly elsewhere overhead ahead
  alongside adjacent further farther close indoors outdoors within besides instead moreover
  furthermore nevertheless nonetheless therefore thus hence plus anyhow likewise together overall
  altogether luckily happily weirdly funnily frankly truly clearly surely notably lately briefly
  """

pub fn is_opener(word: Str) -> Bool {
  is_among(word, openers)
    or (word.size >= 8 and word.ends_with("ly") and word != "kimberly")
    or is_never_a_name(word)
    or direction_of(word) is not none
    or is_listed_adjective(word)
}

// Words that begin a new clause.
pub const conjunctions = "; but while when because although though whereas until if so then"
pub const relatives = "which where that whose"

const little_words = """
  , and or of in on at to into onto from with by for as like against along across through between
  behind beside near next off above below under over beneath underneath up down out inside outside
  past beyond opposite toward towards than there here it them also too always still once often
  sometimes ever very quite rather really fairly all both each every full again away back directly
  straight somewhere everywhere upstairs downstairs what who how itself nothing everything
  something enough unlike
  """

// Left and right are as someone sees them who comes in at the front door, facing north.
pub fn direction_of(word: Str) -> Direction? {
  match word.trim_suffix("wards").trim_suffix("ward").trim_suffix("ern").trim_suffix("-hand") {
    "north" | "back" | "rear" => :north
    "east" | "right" => :east
    "south" | "front" => :south
    "west" | "left" => :west
    else => none
  }
}

// As in "due east of the hall".
pub const bearing_adverbs = "due immediately slightly further farther"

pub const colors =
  "red orange yellow green blue purple pink brown black white grey gray gold silver cream"

const qualities = """
  old new ancient tall high low wide broad short round oval heavy dark dim bright sunny cold warm
  cool damp dusty musty draughty drafty quiet cosy cozy poky creaky shabby ugly lovely beautiful
  pretty plain bare empty broken worn threadbare soft deep best good favourite favorite upright
  grand striped wooden oak pine walnut mahogany teak brass copper iron cast-iron glass china
  leather velvet lace wicker enamel marble stone paper patchwork
  """

pub fn size_word(word: Str) -> SizeWord? {
  match word {
    "tiny" | "cramped" | "minuscule" => :tiny
    "small" | "little" | "smallish" => :small
    "large" | "big" | "spacious" | "roomy" | "biggish" => :large
    "huge" | "enormous" | "vast" | "immense" | "cavernous" => :huge
    "long" => :long
    "narrow" | "thin" => :narrow
    else => none
  }
}

pub fn is_listed_adjective(word: Str) -> Bool {
  size_word(word) is not none or is_among(word, colors) or is_among(word, qualities)
}

pub fn is_adjective(word: Str) -> Bool {
  is_listed_adjective(word)
    or (word.size > 4 and word.ends_with("ed") and not word.ends_with("bed"))
}

pub fn is_verb(word: Str) -> Bool {
  [copulas, placing_verbs, leading_verbs, other_verbs].any(list => is_among(word, list))
}

// Whether the word can't be part of a noun phrase, after its article.
pub fn ends_noun_phrase(word: Str) -> Bool {
  lists = [
    little_words,
    negations,
    definite_articles,
    indefinite_articles,
    people,
    conjunctions,
    relatives,
    measures.hedges,
  ]
  word.is_empty() or is_verb(word) or lists.any(list => is_among(word, list))
}

pub const door_words = "door doorway archway arch hatch trapdoor"
pub const stair_words = "stair staircase stairway step ladder"

// What stairs do, besides leading somewhere. Some of these are only verbs after a word for stairs.
pub const stair_verbs = """
  went go goes rose rise rises ran run runs climbed climb wound wind curved swept began begin started
  start
  """

pub const house_words = "house home cottage flat apartment bungalow farmhouse building"

// One of these before "house" makes it some other building, or a toy.
pub const other_houses = """
  tree doll wendy play toy model gingerbread summer wash coal hen bird dog boat coach ice pump
  neighbor neighbour other
  """

// Parts of a room, which aren't furnishings.
pub const fabric = """
  wall floor ceiling corner window windowsill middle center centre side end top bottom foot roof
  floorboard
  """

pub const outdoors = """
  garden yard backyard street road lane field river sea lawn orchard drive town village city
  church school sky hill wood
  """
pub const folk = """
  mother father mum mom dad parent sister brother grandmother grandfather grandma grandpa granny
  gran nan aunt uncle cousin family child children baby people guest lodger friend neighbor
  neighbour
  """
const ideas = """
  smell scent sound noise light sun sunlight air dark darkness silence view way time day night
  morning evening afternoon year summer winter spring autumn sunday christmas feeling memory idea
  rest place space thing reason size shape name dinner supper breakfast lunch tea homework draught
  draft chill heat dust mile bit
  """

// Whether this singular noun is known to be neither a room nor a furnishing.
pub fn is_scenery(noun: Str) -> Bool {
  [fabric, outdoors, folk, ideas].any(list => is_among(noun, list))
}
