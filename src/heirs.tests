// Draws changes to a house, and follows each secret room and its finds through them.
import random
import ./curios
import ./english { capitalized }
import ./house { House }
import ./rule_helpers { cells_of, is_from_next_door }
import ./secret_prose { where_to_look }
import ./session { Session }
import ./visit_helpers { boxed_house, pick, random_line, tell }

test "whatever is said next, the writer in a secret room loses nothing that's from next door" {
  set_time_limit(120s)
  var kept = 0, away = 0
  for seed in 0..40 {
    var rng = random.new(seed), session = boxed_house()
    for _ in 0..25 {
      _ = session.respond(random_line(edit rng))
      secret = copy rng.choice(session.house.secrets) else continue
      found = session.house.curios_in(secret)
      expect tell(edit session, "look {where_to_look(secret).cut('(').0}").contains("never there")
      expect session.house.curios_in(secret) == found

      reply = tell(edit session, random_line(edit rng))
      room = session.walker?.secret else continue
      if reply.contains("You squeeze") { continue }
      staying = found.filter(curio => is_from_next_door(session.house, room, curio))
      now = session.house.curios_in(room)
      expect now.all(curio => is_from_next_door(session.house, room, curio))
      expect now.filter(curio => found.has(curio)) == staying
      kept += staying.size
      away += found.size - staying.size
    }
  }

  expect kept > 1000 and away > 10
}

// A sentence that may move the rooms about, but claims none of the secret ones.
fn random_upheaval(house: House, edit rng: random.Rng) -> Text {
  rooms = house.plan.rooms.keys()
  (a, b) = (rooms[rng.below(rooms.size)], rooms[rng.below(rooms.size)])
  capitalized(match rng.below(4) {
    0 => "{a} was {pick(edit rng, "north|east|south|west")} of {b}."
    1 => "{a} had a {pick(edit rng, "table|sideboard|kettle")}."
    else => "{a} was {4 + rng.below(24)} by {4 + rng.below(16)} feet."
  })
}

// Has the writer go into a secret room of a drawn house, and then say something that may move it.
// `check` gets the session from before that sentence and after it, and the reply.
fn for_drawn_upheavals(check: fn(Session, Session, Text)) {
  for seed in 0..60 {
    var rng = random.new(seed), start = boxed_house()
    for _ in 0..seed % 10 { _ = start.respond(random_line(edit rng)) }
    for secret in copy start.house.secrets {
      _ = start.respond("look {where_to_look(secret).cut('(').0}")
      var session = copy start
      for _ in 0..6 {
        if session.walker?.secret is none { break }
        before = copy session
        reply = tell(edit session, random_upheaval(session.house, edit rng))
        check(before, session, reply)
      }
    }
  }
}

fn Session.secret_behind(self, was: Secret) -> Secret? {
  copy @house.secrets.first_where(
    each => each.entrance.room == was.entrance.room and each.cover.name == was.cover.name
  )
}

test "a secret room that has lost all its space is the one that its furniture hides now" {
  set_time_limit(120s)
  var moves = 0
  for_drawn_upheavals((before, session, reply) => {
    was = before.walker?.secret else panic("the writer was in a secret room")
    room = session.secret_behind(was) else return
    still_secret = Set.of(cells_of(session.house.secrets.flat_map(each => each.pieces)))
    if cells_of(was.pieces).any(cell => still_secret.has(cell)) { return }
    expect session.walker?.secret == room
    for news in ["is gone", "gives way"] {
      expect not reply.contains("behind {was.cover.name} {news}")
    }

    expect not (reply.cut_text("You might look").1 else "").contains(where_to_look(room))
    for find in before.house.finds.filter(each => each.room == was) {
      expect session.house.curios_in(room).has(find.curio)
        == is_from_next_door(session.house, room, find.curio)
    }

    if room.entrance.side != was.entrance.side { moves += 1 }
  })

  expect moves > 20
}

test "what was found behind some furniture is in a secret room, if it could be in the one there" {
  set_time_limit(120s)
  var checks = 0
  for seed in 0..80 {
    var rng = random.new(seed), session = boxed_house()
    var found = List<(Secret, curios.Curio)>()
    for turn in 0..20 {
      if turn % 4 == 0 and copy rng.choice(session.house.secrets) is some(secret) {
        _ = session.respond("look {where_to_look(secret).cut('(').0}")
        found.append(session.house.curios_in(secret).map(curio => (secret, curio)))
      }

      is_upheaval = rng.below(3) > 0 and not session.house.plan.rooms.is_empty()
      _ = session.respond(
        if is_upheaval { random_upheaval(session.house, edit rng) } else { random_line(edit rng) }
      )
      house = session.house
      shown = house.secrets.flat_map(secret => house.curios_in(secret))
      for (was, curio) in found {
        room = session.secret_behind(was) else continue
        expect shown.has(curio) or not is_from_next_door(house, room, curio)
        checks += 1
      }
    }
  }

  expect checks > 1000
}

test "doubting a sentence and trusting it again leaves each secret room's furnishings in it" {
  set_time_limit(120s)
  var upsets = 0
  for seed in 0..30 {
    var rng = random.new(seed), start = boxed_house()
    for _ in 0..15 { _ = start.respond(random_line(edit rng)) }
    for secret in copy start.house.secrets {
      _ = start.respond("look {where_to_look(secret).cut('(').0}")
    }

    for index in start.house.trusted {
      var session = copy start
      _ = session.respond("doubt {index + 1}")
      is_upset = session.house.secrets.size != start.house.secrets.size
      _ = session.respond("trust {index + 1}")
      if session.house.secrets != start.house.secrets or session.house.facts != start.house.facts {
        continue
      }

      for secret in start.house.secrets {
        expect session.house.curios_in(secret) == start.house.curios_in(secret)
      }

      if is_upset { upsets += 1 }
    }
  }

  expect upsets > 30
}
