// The conversation: takes each line that the writer types, and returns the lines to print.
import ./box_answers { BoxAnswer, box_answer_in }
import ./commands { Command, Move, command_in }
import ./english { ends_in_full_stop, listed }
import ./extents
import ./facts { Link, is_boxed, links }
import ./gaps { find_gaps }
import ./grid
import ./house { House, Sentence }
import ./mentions { Focus }
import ./misses { Miss, no_rooms }
import ./reading { read_sentence, read_stray_line }
import ./secret_prose { news, where_to_look }
import ./secrets { Secret }
import ./summary { summary }
import ./tour { tour_of }
import ./walk { Walker }

pub const greeting = """
  Behind the Wardrobe
  Think of a house that you remember, and tell me about it in plain sentences.
  You might begin: The hall was long and narrow, with a grandfather clock.
  Type "help" at any time.
  """

const help = """
  Describe the house in plain sentences, such as:
    The kitchen was north of the hall, about twelve by ten feet.
    It had an iron stove and a jar of buttons.
    A door led east to the pantry. Stairs led up from the hall to the landing.
    The house was square. The house was thirty feet by forty.
  Walk through it:
    look, rooms, back
    north, south, east, west, up, down
    go to the kitchen
    examine the stove
    look behind the wardrobe
  Your sentences are numbered, and never changed:
    recall              read them all back
    doubt 3, trust 3    set one aside, or take it up again
  Keep the house, and take it away:
    keep as home.txt    keep it in a new file; to come back, start me with that name
    tour                read it all as prose
    write to tour.txt   put the tour in a new file
    quit
  """

// A sentence that wouldn't fit, and those that were in its way.
data Question { sentence: Size, rivals: List<Int> }

// The program asks just once whether the house was a box.
type ShapeQuestion = unasked | just_asked | open | closed

pub type Session {
  pub readonly house: House = House.new(),
  focus: Focus = Focus {},
  questions: List<Question> = [],
  shape_question: ShapeQuestion = :unasked,
  asked_where: Set<Text> = Set(),  // The rooms whose place has ever been asked for.
  pub readonly walker: Walker? = none,
  output: List<Text> = [],
}
  // The walker is always somewhere in the house as it now stands, unless that has no rooms.
  claim is_settled(@walker, @house)
  // No line changes or removes a sentence in the notebook.
  claim every method { (old @house.sentences).is_prefix_of(@house.sentences) }

spec fn is_settled(walker: Walker?, house: House) -> Bool {
  if walker is some(current) { current.is_in(house) } else { house.plan.rooms.is_empty() }
}

pub fn Session.new() -> Session { Session {} }

spec fn Session.notebook(self) -> [[u8]] { @house.sentences.map(sentence => sentence.text.bytes) }

fn Session.say(edit self, line: Str) { @output.push(line) }

// The writer counts sentences from 1.
fn Session.quoted(self, index: Int) -> Text { "[{index + 1}] {@house.sentences[index].text}" }

fn Session.question_text(self, question: Question) -> List<Text> {
  (number, all) = (question.sentence + 1, (question.rivals + [question.sentence]).sorted())
  var lines: List<Text> = ["[{number}] I can't make all of these fit together:"]
  for each in all { lines.push("  {@quoted(each)}") }
  numbers = listed(all.map(each => "{each + 1}"), "or")
  lines.push("Which are you least sure of: {numbers}? Until you say, {number} is set aside.")
  lines
}

fn Session.ask_about(edit self, index: Size) {
  rivals = @house.rivals(index)
  if rivals.is_empty() {
    @say(
      "[{index + 1}] I can't make that fit even by itself, so it's set aside. How else could you put it?"
    )
    return
  }

  question = Question { sentence: index, rivals }
  @output.append(@question_text(question))
  @questions.push(question)
}

// Those of the rooms that nothing gives a place.
fn Session.adrift(self, rooms: [Text]) -> List<Text> {
  tied = links(@house.facts)
  first = @house.plan.rooms.keys().first() else return []
  rooms.filter(room => room != first and not tied.any(link => link.from == room or link.to == room))
}

fn where_question(rooms: [Text]) -> Text? {
  match rooms {
    [] => none
    [room] => "Where was {room}? Tell me which room it was next to, or how you got there."
    else => "Where were {listed(rooms)}? Tell me which rooms they were next to."
  }
}

// Asks where any new room was, if nothing says.
fn Session.ask_where(edit self, new_rooms: [Text]) {
  adrift = @adrift(new_rooms)
  if where_question(adrift) is some(question) { @say(question) }
  @asked_where.extend(adrift)
}

const box_question =
  "Seen from outside, was the house a plain box, with four straight walls? (yes or no)"

// Rooms seldom make a ring, so most houses only have gaps once their outer walls are known.
fn Session.ask_shape(edit self) {
  (known, rooms) = (@house.facts, @house.plan.rooms.values())
  if @shape_question is not :unasked or is_boxed(known) or links(known).size < 3 { return }
  if not @house.secrets.is_empty() or find_gaps(rooms, grid.bounds(rooms)).is_empty() { return }
  @say(box_question)
  @shape_question = :just_asked
}

const rambling_walls = "Then the walls can ramble. Some of them may yet close around something."

fn Session.answer_shape(edit self, line: Str, is_box: Bool) {
  if @shape_question is not :open { fail Miss.unasked_yes_or_no }
  @shape_question = :closed
  if not is_box { return @say(rambling_walls) }
  yes = Sentence { text: line.trim(), facts: [:outer_walls(none)], is_bare_answer: true }
  @take_up(@house.write(yes))
}

// Follows a change to the house, whose secret rooms were `before` until then, and returns what to
// say of it. `claims` are the links by which the change claims any of those.
fn settle(edit walker: Walker?, house: House, before: [Secret], claims: [Link] = []) -> List<Text> {
  claim is_settled(walker, house)

  var lines = news(before, house, claims)
  current = walker.take() else {
    walker = house.plan.rooms.keys().first().map(room => Walker.new(room))
    return lines
  }

  (moved, notice) = current.resettled(house, claims) else return lines
  walker = moved
  if notice is some(line) { lines.push(line) }
  lines
}

fn Session.take_up(edit self, index: Size) {
  claim @house.trusted.has_all(old @house.trusted)
  claim @house.sentences == old @house.sentences

  // If the sentence won't fit, the writer is asked about it, and the house stays as it was.
  claim if not @house.trusted.has(index) {
    identical(@house, old @house) and Session.ask_about(index: index) called
  }

  @questions.retain(question => question.sentence != index)
  before = copy @house.secrets
  claims = @house.claims_in(index)
  if not @house.trust(index) { return @ask_about(index) }
  changes = settle(edit @walker, @house, before, claims)
  @say("[{index + 1}] {summary(@house.sentences[index].facts, @house.plan)}")
  @output.append(changes)
}

fn Session.describe(edit self, text: Str, answer: BoxAnswer?) {
  claim @notebook() == (old self).notebook() + [text.bytes]
  claim @house.trusted.has_all(old @house.trusted)

  reading =
    answer?.reading(@house, @focus) else read_sentence(text, @house, @focus, @walker?.secret)
  @focus = reading.focus

  // A sentence that names no room belongs to the one that's being talked about.
  var facts = reading.facts
  if facts.is_empty() and @focus.topic is some(room) { facts.push(:kept_with(room)) }

  if answer?.is_box == false { @say(rambling_walls) }
  is_bare_answer = answer is not none and command_in(text) is some(:yes | :no)
  index = @house.write(Sentence { text, facts, is_bare_answer })
  @take_up(index)

  // A "yes" that's been set aside with the rest of its sentence can be given again.
  if answer is some(given) and (@house.trusted.has(index) or not given.is_box) {
    @shape_question = :closed
  }

  if reading.has_impossible_size {
    @say(
      "I can only picture a wall from 1 to {extents.max_feet.with_commas()} feet long. How big was it?"
    )
  }
}

fn Session.describe_line(edit self, line: Str, may_answer: Bool) {
  claim @house.trusted.has_all(old @house.trusted)
  claim @notebook() == (old self).notebook() + english.sentences(line).map(text => text.bytes)

  known = Set.of(@house.plan.rooms.keys())
  texts = english.sentences(line)
  for at, text in texts {
    @describe(text, if may_answer and at == 0 { box_answer_in(text) } else { none })
  }

  @ask_where(@house.plan.rooms.keys().filter(room => not known.has(room)))
  if not line.is_blank() { @ask_shape() }
}

fn Session.set_aside(edit self, index: Size) {
  claim @house.sentences == old @house.sentences

  before = copy @house.secrets
  @house.doubt(index)
  changes = settle(edit @walker, @house, before)
  @say("Set aside, but kept: {@quoted(index)}")
  @output.append(changes)
  if [@focus.topic, @focus.standpoint].any(
    name => name is some(room) and not @house.plan.rooms.has(room)
  ) {
    @focus = Focus.on(copy @house.plan.rooms.keys().last())
  }

  @questions.retain(question => question.sentence != index)
  for question in @questions.filter(question => question.rivals.has(index)) {
    @take_up(question.sentence)
  }
}

// Returns the index of the sentence with this number.
fn Session.numbered(self, number: Int) -> Size {
  if not (1 <= number <= @house.sentences.size) { fail Miss.no_such_sentence(number) }
  number - 1
}

fn Session.answer(edit self, index: Size) {
  if @questions.any(question => question.sentence == index or question.rivals.has(index)) {
    return @set_aside(index)
  }

  fail Miss.unasked_sentence(index + 1)
}

// Whether each sentence has a line, which gives its number and then its very words.
spec fn reads_back(lines: [Text], sentences: [Sentence]) -> Bool {
  every index, sentence in sentences {
    any line in lines {
      "[{index + 1}] {sentence.text}".bytes.is_prefix_of(line.bytes)
    }
  }
}

fn Session.recall(edit self) {
  claim reads_back(@output, @house.sentences)

  if @house.sentences.is_empty() { @say("You haven't told me anything yet.") }
  for index in 0..@house.sentences.size {
    @say("{@quoted(index)}{if @house.trusted.has(index) { "" } else { "  (set aside)" }}")
  }
}

fn Session.list_rooms(edit self) {
  rooms = @house.plan.rooms.keys()
  @say(if rooms.is_empty() { no_rooms } else { "You remember {listed(rooms)}." })
  if not @house.secrets.is_empty() {
    @say("Cold air comes from {listed(@house.secrets.map(where_to_look))}.")
  }
}

fn Session.walk(edit self, move: Move) {
  claim @house.has_only_settled_since(old @house)
  claim if fails or @walker?.secret is none { identical(@house, old @house) }

  // Going into a secret room, or looking from inside, settles all that's in it.
  claim if succeeds
      and @walker?.secret is some(secret)
      and (move is :look or (old @walker)?.secret is none) {
    every curio in (old @house).curios_in(secret) { @house.was_found(curio, secret) }
  }

  edit walker = @walker else {
    if move is :look | :step(_) | :go_back { return @say(no_rooms) }
    fail Miss.no_rooms
  }

  if move is :go_behind(_, some(room)) | :examine(_, some(room)) {
    @output.append(walker.approach(@house, room))
  }

  was_outside = walker.secret is none
  lines: List<Text> = match move {
    :look => walker.look(@house)
    :step(side) => walker.step(@house, side)
    :go_to(noun) => walker.go_to(@house, noun)
    :go_behind(noun, _) => walker.go_behind(@house, noun)
    :go_back => walker.go_back(@house)
    :examine(noun, _) => walker.examine(@house, noun)
    :unclear => fail Miss.unclear_move
  }

  if walker.secret is some(secret) and (was_outside or move is :look) {
    @house.settle_curios(secret)
  }

  @output.append(lines)
}

fn Session.obey(edit self, command: Command, line: Str) {
  claim @notebook() == (old self).notebook()
    or (command is :yes and @notebook() == (old self).notebook() + [line.trim().bytes])
  claim if fails { identical(@house, old @house) }
  claim if command is :move(_) { @house.has_only_settled_since(old @house) }
  claim if command is :recall { succeeds and reads_back(@output, @house.sentences) }

  match command {
    :help => for each in help.lines() { @say(each) }
    :recall => @recall()
    :yes => @answer_shape(line, is_box: true)
    :no => @answer_shape(line, is_box: false)
    :unknown => fail Miss.unknown_command
    :rooms => @list_rooms()
    :move(move) => @walk(move)
    :doubt(number) => @set_aside(@numbered(number))
    :trust(number) => @take_up(@numbered(number))
    :answer(number) => @answer(@numbered(number))
  }
}

fn Session.obey_or_keep(edit self, command: Command, line: Str) {
  // A line that ends in a full stop is either obeyed or kept word for word.
  claim if ends_in_full_stop(line) {
    Session.obey returned _ or @notebook() == (old self).notebook() + [line.trim().bytes]
  }

  // Walking changes nothing in the house, but for settling furnishings.
  claim if command is :move(_) and Session.obey returned _ {
    @house.has_only_settled_since(old @house)
  }

  start = copy @walker
  @obey(command, line) catch miss {
    if ends_in_full_stop(line) {
      @walker = start
      @output.clear()
      facts = read_stray_line(line, @house, @focus, @walker?.secret)
      return @take_up(@house.write(Sentence { text: line.trim(), facts }))
    }

    @say(miss.reply())

    // "Examine the stove in the ballroom" looks nowhere, so the talk stays where it was.
    if command is :move(:go_behind(_, _) | :examine(_, _)) and miss is :no_such_room { return }
  }

  // What the writer says next is about the room that they're standing in.
  if command is :move(_) and @walker is some(walker) {
    @focus = Focus { ..Focus.on(walker.room), secret: walker.secret }
  }
}

pub fn Session.respond(edit self, line: Str) -> List<Text> {
  // A line that isn't a command goes into the notebook, a sentence at a time, whether or not it
  // fits. The only command that adds anything is an answer about the box, or one with a full stop.
  claim if command_in(line) is none {
    @notebook() == (old self).notebook() + english.sentences(line).map(text => text.bytes)
  }

  claim if command_in(line) is some(command) {
    @notebook() == (old self).notebook()
      or ((command is :yes | :no or ends_in_full_stop(line))
        and @notebook() == (old self).notebook() + [line.trim().bytes])
  }

  // Saying more never sets an earlier sentence aside, so it can't take a door away like that.
  claim if command_in(line) is none { @house.trusted.has_all(old @house.trusted) }

  claim if command_in(line) is some(:recall) { reads_back(result, @house.sentences) }

  // Trying to walk can only settle furnishings, unless the line may be kept.
  claim if command_in(line) is some(:move(_)) and not ends_in_full_stop(line) {
    @house.has_only_settled_since(old @house)
  }

  may_answer = @shape_question is :just_asked
  if may_answer and not line.is_blank() { @shape_question = :open }
  match command_in(line) {
    none => @describe_line(line, may_answer)
    some(:no) if may_answer and box_answer_in(line) is some(answer) =>
      @describe(line.trim(), answer)
    some(command) => @obey_or_keep(command, line)
  }

  replace(edit @output, [])
}

pub fn Session.has_sentences(self) -> Bool { not @house.sentences.is_empty() }

pub fn Session.tour(self) -> List<Text> { tour_of(@house) }

// Unlike `look`, this settles nothing, and doesn't turn the talk to where the writer is standing.
pub fn Session.welcome_back(self) -> List<Text> {
  var lines: List<Text> = ["Welcome back."]
  if @walker is some(walker) { lines.append(walker.look(@house)) } else { lines.push(no_rooms) }
  for question in @questions { lines.append(@question_text(question)) }
  adrift = @adrift(@house.plan.rooms.keys().filter(room => @asked_where.has(room)))
  if where_question(adrift) is some(question) { lines.push(question) }
  if @shape_question is :just_asked | :open and not is_boxed(@house.facts) {
    lines.push(box_question)
  }

  lines
}
