// Describes secret rooms, and how they come and go as the writer remembers more.
import ./english { capitalized, in_room, listed }
import ./facts { Link }
import ./grid { feet_per_square }
import ./heirs { heir_of, taker_of }
import ./house { House }
import ./secrets { Secret }

// The sign of a secret room, for someone in the room that it opens from.
pub fn draft_text(secret: Secret) -> Text {
  (cover, wall) = (secret.cover, secret.entrance.side.name)
  if secret.is_cover_remembered {
    return "A thread of cold air comes from behind {cover.name}."
  }

  "Against the {wall} wall stands {english.with_article(cover.name.trim_prefix("the "))} that you don't remember. Cold air comes from behind it."
}

fn shape_text(secret: Secret) -> Text {
  all = grid.bounds(secret.pieces) else panic("a secret room has a piece")
  (short, long) = (min(all.width(), all.depth()), max(all.width(), all.depth()))
  if secret.size() < all.size() {
    return "It bends out of sight, following the backs of the walls."
  }

  if long == 1 { return "There's just room to stand, with your elbows in." }
  if short == 1 {
    return "It's a slot {long * feet_per_square} feet long, and you have to go sideways."
  }

  "It's about {long * feet_per_square} feet by {short * feet_per_square}, and has no windows."
}

fn neighbor_names(secret: Secret) -> Text {
  listed(Set.of(secret.neighbors.map(each => each.room)).keys())
}

pub fn secret_text(house: House, secret: Secret) -> List<Text> {
  var lines: List<Text> = ["You are in a room that was never there. {shape_text(secret)}"]
  curios = house.curios_in(secret)
  if curios.is_empty() {
    lines.push(
      "It's bare. Pale shapes on the walls wait for you to remember what was in {neighbor_names(secret)}."
    )
  } else {
    lines.push("It has furnished itself from what it overheard in {neighbor_names(secret)}:")
    for curio in curios { lines.push("  {curio.text()}") }
  }

  memories = house.memories(fact => fact == secret.keeping())
  if not memories.is_empty() { lines.push("You remember:") }
  lines.append(memories)
  lines.push(
    "The way out is {secret.entrance.side.opposite.name}, past {secret.cover.name}, to {secret.entrance.room}."
  )
  lines
}

pub fn where_to_look(secret: Secret) -> Text {
  remark = if secret.is_cover_remembered { "" } else { " (was that always there?)" }
  "behind {secret.cover.name} {in_room(secret.entrance.room)}{remark}"
}

fn discovery_text(found: [Secret]) -> List<Text> {
  spaces = if found is [only] {
    "There's a space beside {neighbor_names(only)}"
  } else {
    "There are {found.size} spaces in the house"
  }

  places = listed(found.map(where_to_look), "or")
  ["Something doesn't add up. {spaces} that you haven't accounted for.", "You might look {places}."]
}

// What to tell the writer about the secret rooms, after the house has changed.
pub fn news(before: [Secret], house: House, claims: [Link]) -> List<Text> {
  var lines = List<Text>(), heirs = Map<Int, Secret>()
  for secret in before {
    title = "the secret room behind {secret.cover.name}"
    taker = taker_of(secret, house.plan)
    index = heir_of(secret, house.secrets, claims)?.at else {
      lines.push(
        if taker is some(room) {
          "{capitalized(title)} gives way to {room}."
        } else {
          "{capitalized(title)} is gone, as if it had never been."
        }
      )
      continue
    }

    heirs[index] = secret
    if taker is some(room) and house.secrets[index].size() < secret.size() {
      lines.push("{capitalized(title)} draws back to make space for {room}.")
    }
  }

  var found = List<Secret>()
  for index, secret in house.secrets {
    was = heirs.get(index) else {
      found.push(secret)
      continue
    }

    if not was.has_same_cover(secret) {
      lines.push("The cold air is coming from {where_to_look(secret)} now.")
    }
  }

  if not found.is_empty() { lines.append(discovery_text(found)) }
  lines
}
