// Tries the rules in NOTES.md on drawn conversations, and on jumbles of words.
import random
import ./rule_helpers { check_rules, doors_of }
import ./session { Session }
import ./visit_helpers {
  after, hall_and, landing_then_kitchen, parlour_then_kitchen, pick, random_line, ring, tell,
}

test "the rules hold all through a conversation" {
  set_time_limit(120s)
  var secrets_seen = 0, visits = 0, questions = 0
  for seed in 0..100 {
    var rng = random.new(seed), session = Session.new(), written = List<Text>()
    for _ in 0..50 {
      line = random_line(edit rng)
      before = copy session.house
      reply = tell(edit session, line)
      is_kept = line.ends_with(".") or session.house.sentences.size > before.sentences.size
      if is_kept { written.push(line) }
      if is_kept and not session.house.trusted.has(written.size - 1) {
        expect reply.contains("?")
          and session.house.plan.rooms == before.plan.rooms
          and session.house.secrets == before.secrets
        questions += 1
      }

      // A line that ends with a number doubts a sentence, or trusts one that may be a denial.
      if not line.contains("no door") and line.bytes.last() is not some('0'..='9') {
        expect doors_of(session.house).has_all(doors_of(before))
      }

      check_rules(session.house)
      secrets_seen += session.house.secrets.size
      if session.walker?.secret is some(secret) {
        expect session.house.secrets.has(secret)
        visits += 1
      }
    }

    recalled = session.respond("recall").map(line => Text(line.trim_suffix("  (set aside)")))
    expect recalled == List.filled_by(written.size, i => "[{i + 1}] {written[i]}")
  }

  expect secrets_seen > 1000 and visits > 50 and questions > 100
}

test "a jumble of the words that it knows is answered, and breaks no rule" {
  set_time_limit(120s)
  words = "the|the|a|my|two|hall|room|bedrooms|kitchen|house|wardrobe|father's|door|stairs|top of the stairs|was|was|had|led|it|this|north|left|of|of|to|from|in|off|behind|between|above|upstairs|at the end of|wall|no|and|,|which|small|12|by|feet|square|back|go|look|open|secret room|.|é|'|-"
  for seed in 0..100 {
    var rng = random.new(seed), session = after("{ring}\nopen the wardrobe")
    for _ in 0..30 {
      expect not tell(
        edit session,
        "{List.filled_by(2 + rng.below(9), _ => pick(edit rng, words)).join(" ")} hall",
      ).is_empty()
    }

    check_rules(session.house)
  }
}

test "a jumble of names, denials and inches is kept word for word" {
  set_time_limit(120s)
  words = `the|a|my|her|Aunt|Mr.|J.|Mary's|MUM'S|sisters'|hall's|it's|big|Rose|and|and|&|,|of|in|in.|to|room|kitchen|bedroom|door|piano|was|had|it|no|never|wasn't|6|6'|6"|1/2|ft.|feet|inches|by|é`
  for seed in 0..100 {
    var rng = random.new(seed), session = hall_and()
    for _ in 0..30 {
      line = "{List.filled_by(2 + rng.below(9), _ => pick(edit rng, words)).join(" ")} room."
      count = session.house.sentences.size
      _ = session.respond(line)
      expect session.house.sentences[count..].map(sentence => sentence.text).join(" ") == line
    }

    check_rules(session.house)
  }
}

test "a jumble of journeys, parents and \"the door\" is kept, and walls nothing up" {
  set_time_limit(120s)
  words = "the|a|my|two|we|it|Mum|and|or|,|Dad's|parents'|maid's|parlour's|room's|room|hall|kitchen|walls|sofa|heron|the door|the door|went|step|walked|would|was|had|no|never|without|to|into|from|between|than|east|left|due|of|12|by|then|them"
  for seed in 0..100 {
    var rng = random.new(seed), session = hall_and(parlour_then_kitchen)
    for _ in 0..30 {
      line = "So {List.filled_by(2 + rng.below(9), _ => pick(edit rng, words)).join(" ")}."
      expect not "{line} {tell(edit session, line)}".contains("no door")
      expect session.house.sentences.last()?.text == line
    }

    check_rules(session.house)
  }
}

test "a jumble of doors, landmarks and namings is kept, and breaks no rule" {
  set_time_limit(120s)
  words = "this was|that was|that|the|the|a|the door to|the stairs to|the front door|door|led|opened into|between|and|,|but|there was|no|never|went into|must have been|used to|it|them|on|under|in|of|top|from|off|left|hall|den|two bedrooms|room|dark|airing cupboard|hole|Dad's|piano|wardrobe|vase"
  start = after("{ring}\nopen the wardrobe")
  for seed in 0..100 {
    var rng = random.new(seed), session = copy start
    for _ in 0..20 {
      line = "So {List.filled_by(1 + rng.below(9), _ => pick(edit rng, words)).join(" ")}."
      _ = session.respond(line)
      expect session.house.sentences.last()?.text == line
    }

    check_rules(session.house)
  }
}

test "a jumble of stairs is kept, takes no way away, and breaks no rule" {
  set_time_limit(120s)
  words = "the stairs|the stairs|a staircase|the back stairs|steps|the top of|the foot of|at|under|on|in|by|up|down|to|to|from|led|came|climbed|were|had|with|I|it|they|there|which|and|,|never|a door|the hall|the hall|the landing|the den|the attic|the cellar|two bedrooms|a lamp|upstairs|north of"
  for seed in 0..100 {
    var rng = random.new(seed)
    var session = after(pick(edit rng, "|The stairs were in the hall.|{landing_then_kitchen}"))
    for _ in 0..20 {
      line = "So {List.filled_by(1 + rng.below(9), _ => pick(edit rng, words)).join(" ")}."
      doors = doors_of(session.house)
      _ = session.respond(line)
      expect session.house.sentences.last()?.text == line
      expect (line.contains("never") and line.contains("a door"))
        or doors_of(session.house).has_all(doors)
    }

    check_rules(session.house)
  }
}

test "any text at all is survived" (lines: List<Text>) {
  var session = after(ring)
  for line in lines { _ = session.respond(line) }
  check_rules(session.house)
}
