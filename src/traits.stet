// What each kind of thing can lend to another.
import ./things { Kind }

// `part` follows "a stove with", and `habit` follows "a stove that".
pub data Traits { part: Str, habit: Str }

fn traits(part: Str, habit: Str) -> Traits { Traits { part, habit } }

pub table traits_of(kind: Kind) -> Traits {
  :wardrobe   => traits("a rail of tiny winter coats inside it", "breathes out mothballs and snow")
  :cupboard   => traits("dozens of little doors, all ajar", "rattles its china as you pass")
  :bookcase   => traits("shelves going back further than your arm", "has put itself in alphabetical order")
  :drawers    => traits("a drawer for every year that you lived here", "slides open when you lie")
  :mirror     => traits("a skin of spotted silver", "shows you as you were at seven")
  :curtain    => traits("a long hem, and two shoes showing under it", "billows, though there's no window")
  :piano      => traits("a row of yellowed keys", "plays one low note whenever you look away")
  :clock      => traits("a slow brass pendulum", "strikes thirteen, very softly")
  :stove      => traits("a small blue flame at its heart", "is still warm from somebody's supper")
  :fireplace  => traits("a chimney of its own", "settles and sparks like a late fire")
  :fridge     => traits("a thick fur of frost", "hums, shudders and lights up when it's touched")
  :bed        => traits("its sheets turned down for you", "rises and falls like someone asleep")
  :sofa       => traits("lost coins down the back of it", "keeps the dent of whoever just got up")
  :chair      => traits("four legs, one of them a little short", "draws itself back for you to sit")
  :table      => traits("a place laid on it for one more", "is waiting for everyone to come and eat")
  :desk       => traits("an inkwell, and your initials cut beside it", "is halfway through your homework")
  :bath       => traits("clawed feet and a dripping tap", "is slowly filling with warm water")
  :machine    => traits("a handle that turns by itself", "is patiently stitching itself to the floor")
  :television => traits("one gray, flickering eye", "shows nothing but the next room, years ago")
  :picture    => traits("a gilt frame and a painted sky", "follows you with its eyes")
  :stand      => traits("a crown of brass hooks", "holds out an arm for your coat")
  :photograph => traits("white, deckled edges", "has faded to brown, and is trying to hold still")
  :radio      => traits("a glowing dial of foreign cities", "murmurs yesterday's weather")
  :telephone  => traits("a curly cord that runs into the floor", "rings once, and thinks better of it")
  :typewriter => traits("a black ribbon threaded through it", "taps out your name, and rings its bell")
  :lamp       => traits("a fringed shade and one devoted moth", "glows when you stop breathing")
  :rug        => traits("a fringe, and a path worn across it", "ripples, and wants to be rolled up")
  :quilt      => traits("feathers working out through its seams", "is trying to tuck you in")
  :coat       => traits("sleeves, and a bus ticket in its pocket", "is damp from a rain that fell years ago")
  :boot       => traits("laces, tied in your first knot", "has left muddy prints across the ceiling")
  :umbrella   => traits("thin black ribs", "opens whenever you think of rain")
  :book       => traits("pages, and your place kept in them", "is reading itself aloud, under its breath")
  :map        => traits("coastlines, and a small sea monster", "turns slowly to face north")
  :kettle     => traits("a spout and a rattling lid", "is always just about to boil")
  :jar        => traits("a lid, and a label in a hand that you know", "has been keeping one summer fresh")
  :plant      => traits("roots going down between the boards", "has put out one green leaf")
  :cage       => traits("a little swing, still swinging", "sings until it's covered with a cloth")
  :aquarium   => traits("a goldfish going round inside it", "lets out one slow bubble")
  :horse      => traits("a real horsehair mane", "rocks, though nobody has touched it")
  :doll       => traits("one button eye", "shuts its eyes when it's tipped back")
  :train      => traits("small tin wheels", "goes round and round the edge of the room")
  :barometer  => traits("a needle that points to CHANGE", "has its own small weather")
}
