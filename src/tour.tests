import random
import ./secret_prose
import ./session { Session }
import ./visit_helpers { after, boxed_house, random_line, readme_house, reply_to }
import ./walk { Walker }

test "each room has a paragraph, and each secret room follows the one that it opens off" {
  session = boxed_house("look behind the wardrobe\nIt was tiny.")
  behind_stove = reply_to(session, "look behind the stove in the kitchen").cut_text("overheard").1
    else panic("the room is furnished")
  curios = behind_stove.lines().filter_map(line => line.strip_prefix("  "))
  expect curios.size == 2 and behind_stove.contains("The way out is east")
  expect session.tour() == [
    "The hall is where the tour begins. "
      + "The hall was long and narrow, with a grandfather clock and a walnut wardrobe.",
    "A secret room lies behind the walnut wardrobe, west from the hall. "
      + "It has furnished itself from what it overheard. "
      + "An upright grandfather clock with a row of yellowed keys. "
      + "A walnut piano that breathes out mothballs and snow. "
      + "A piano that casts the shadow of a grandfather clock. It was tiny.",
    "The parlour is west from the hall. "
      + "On the left was the parlour, about fifteen by twelve feet. It had an upright piano.",
    "The kitchen is north from the hall. "
      + "The kitchen was at the end of the hall. There was an iron stove and a stuffed heron.",
    "Another secret room is hidden behind the iron stove, west from the kitchen. "
      + "It has furnished itself from what it overheard. {curios.join(" ")}",
    "The dining room is west from the kitchen. "
      + "The dining room was between the kitchen and the parlour.",
  ]
}

test "what belongs to no room opens the tour, and what's set aside closes it" {
  session = after("""
    We lived at 14 Albion Road. The hall had a clock. Stairs led up from the hall to the landing.
    The study had a globe. The kitchen was north of the hall. The nursery was east of the landing.
    The kitchen was south of the hall.
    """)
  expect session.tour() == [
    "We lived at 14 Albion Road.",
    "The hall is where the tour begins. The hall had a clock.",
    "The kitchen is north from the hall. The kitchen was north of the hall.",
    "The landing is up the stairs from the hall. Stairs led up from the hall to the landing.",
    "The nursery is east from the landing. The nursery was east of the landing.",
    "The study is somewhere in the house, but you don't remember the way. The study had a globe.",
    "You are less sure of the rest. The kitchen was south of the hall.",
  ]
}

test "sentences are toured even if there's no room" {
  expect after("").tour().is_empty()
  expect after("We were happy.\nWe were happy.\nThe hall was long.\ndoubt 3").tour()
    == ["We were happy. We were happy.", "You are less sure of the rest. The hall was long."]
}

test "a bare answer about the box is left out, however it's given, and even if it's doubted" {
  answer = each(
    "yes",
    "y",
    "Yes.",
    "Yes, it was.",
    "look\nYes!",
    "yes\ndoubt 7",
    "Yes. The hall was cold.",
    "no",
    "No.",
    "No, it wasn't.",
    "No.\ndoubt 7",
    "No. The hall was cold.",
  )
  text = after("{readme_house}\n{answer}").tour().join(" ").replace("no bigger than a thimble", "")
  expect not english.words(text.lower_ascii()).any(word => word is "yes" | "y" | "no" | "sure")
  expect text.contains("The hall was cold.") == answer.contains("cold")
}

test "a yes or no stays if it says more, or answered nothing" {
  lines = each("Yes, it was a plain box.", "No, it rambled.", "yes\nYes.", "no\nNo.")
  text = after("{readme_house}\n{lines}").tour().join(" ")
  expect text.count(lines.cut('\n').1 else lines) == 1
}

test "what was said of a secret room that has gone opens the tour" {
  expect boxed_house("look behind the wardrobe\nIt was tiny.\ndoubt 7").tour()[0] == "It was tiny."
}

test "a secret room with nothing next door is bare" {
  expect after("The hall was 10 by 10. The house was 10 by 20.").tour()[2].ends_with(" It's bare.")
}

// The rooms in the tour's order, each with the ways that its paragraph may say that it's reached.
fn slow_itinerary(house: House) -> Map<Text, List<Text>> {
  var toured = Map<Text, List<Text>>()
  while toured.size < house.plan.rooms.size {
    left = house.plan.rooms.keys().filter(room => not toured.has(room))
    ways = toured.keys().flat_map(from => house.exits(from).map(exit => (copy from, exit)))
    onward = ways.filter(way => left.has(way.1.to))
    doors = onward.filter(way => way.1.side is not :up | :down)
    usable = if doors.is_empty() { onward } else { doors }
    room = left.first_where(room => usable.any(way => way.1.to == room)) else left[0]
    toured[room] = usable
      .filter(way => way.1.to == room)
      .map(
        way => "{way.1.side.name}{if doors.is_empty() { " the stairs" } else { "" }} from {way.0}."
      )
  }

  toured
}

test "the tour has each room once, and each sentence in the last room that reads it back" {
  set_time_limit(120s)
  var told_in_secret = 0
  for seed in 0..40 {
    var rng = random.new(seed), session = Session.new()

    // Spaces before the full stop make each sentence unlike the others.
    for turn in 0..30 {
      _ = session.respond(random_line(edit rng).replace(".", "{" ".repeat(turn)}."))
    }

    _ = session.respond("The secret room was colder than the hall.")
    house = session.house

    // For each paragraph, the words that it may have, and what `look` shows there.
    var stops = List<(List<Text>, List<Text>)>()
    for room, ways in slow_itinerary(house) {
      no_way: Text = if stops.is_empty() { "where the tour begins" } else { "somewhere" }
      leads = if ways.is_empty() { [no_way] } else { ways }
      stops.push((leads.map(way => "{capitalized(room)} is {way}"), Walker(room).look(house)))
      for secret in house.secrets.filter(secret => secret.entrance.room == room) {
        stops.push((["behind {secret.cover.name}"], secret_prose.secret_text(house, secret)))
      }
    }

    var opening = "", close = "", told = List.filled(stops.size, Text(""))
    for index, Sentence { text, .. } in house.sentences {
      if text == "yes" { continue }
      if not house.trusted.has(index) {
        close.add(" {text}")
      } else if stops.find_last_where(stop => stop.1.has("  {text}")) is some(at) {
        told[at].add(" {text}")
        if stops[at].0[0].starts_with("behind") { told_in_secret += 1 }
      } else {
        opening.add(" {text}")
      }
    }

    var paragraphs = session.tour()
    whole = paragraphs.join("\n")
    expect house.sentences.all(each => each.text == "yes" or whole.count(each.text) == 1)
    if not opening.is_empty() { expect paragraphs.remove(0) == opening.trim() }
    if not close.is_empty() {
      expect paragraphs.pop() == "You are less sure of the rest.{close}"
    }

    expect paragraphs.size == stops.size and not whole.has('?') and not whole.has('[')
    for at, paragraph in paragraphs {
      expect stops[at].0.any(lead => paragraph.contains(lead)) and paragraph.ends_with(told[at])
    }
  }

  expect told_in_secret > 10
}
