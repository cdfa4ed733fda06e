// The writer owns rooms as anyone else does, but for the three differences in this file.
part of naming

// 1. "My den" and "our room" are the writer's own, but "my kitchen" and "our den" are everyone's.
fn room_owner(noun: Noun) -> Str {
  if noun.owner != writer { return noun.owner }
  is_everyones = if noun.is_ours {
    kind_of(noun.head()) != :private or not qualifiers(noun).is_empty()
  } else {
    is_among(noun.head(), shared_rooms)
  }

  if is_everyones { "" } else { noun.owner }
}

// 2. "My room" and "my bedroom" are each other, but aren't short for my dressing room.
fn means_my_bedroom(noun: Noun) -> Bool {
  room_owner(noun) == writer
    and is_among(noun.head(), "room bedroom")
    and qualifiers(noun).is_empty()
}

fn names_my_bedroom(name: Str) -> Bool { name is "your room" | "your bedroom" }

// 3. The writer has just one secret room of their own, so "my secret room" is "the secret room".
pub fn names_my_secret_room(name: Str) -> Bool {
  name is "the secret room" | "the hidden room" | "your secret room" | "your hidden room"
}

// Whether a room that's nobody's yet could turn out to be this owner's. With a bedroom or the like,
// a new owner means a new room.
fn could_pass_to(owner: Str, name: Str) -> Bool {
  kind_of(name) != :private or (owner == writer and names_my_secret_room(name))
}
