// A visitor plays whole rounds from the screen alone, and reasons with the slow listener. After
// each line, all that the screen says has to agree with what the visitor has worked out.
import random { Rng }
import extra/tui { Frame }
import ./dealer { Level }
import ./driver { Game, right }
import ./english
import ./gifts { Color, Gift, Person }
import ./listener { cousin_known_since, exposed, listen, look_alikes }
import ./logic { Line }
import ./model { Model }
import ./reader

type Visitor {
  shelf: List<Gift>,
  color: Color,
  people: List<Person>,
  is_surprise: Bool,
  heard: List<Line> = [],
}

fn Visitor.new(frame: Frame) -> Visitor {
  Visitor {
    shelf: reader.shelf(frame).map(drawn => drawn.gift),
    color: reader.own_color(frame),
    people: if frame.text().contains("Cousin knows") {
      [:player, :twin, :cousin]
    } else {
      [:player, :twin]
    },
    is_surprise: frame.text().contains("Cousin mustn't find out"),
  }
}

fn Visitor.left_after(self, count: Size) -> List<Gift> { listen(@shelf, @heard[..count]) }

fn Visitor.left(self) -> List<Gift> { listen(@shelf, @heard) }

fn Visitor.candidates(self) -> List<Gift> { @left().filter(gift => gift.color == @color) }

fn Visitor.lost_to(self, number: Size) -> List<Gift> {
  if number == 0 { return [] }
  left = @left_after(number)
  @left_after(number - 1).filter(gift => not left.has(gift))
}

fn Visitor.understand(self, speaker: Person, sentence: Str) -> Line {
  Line { speaker, remark: english.meaning(@people, speaker, sentence) }
}

fn Visitor.hear_last_line(edit self, frame: Frame) {
  said = reader.conversation(frame).last() else panic("no line is on the screen")
  expect said.number == @heard.size + 1 and said.speaker == @people[@heard.size % @people.size]
  @heard.push(@understand(said.speaker, said.sentence))
}

type Worth = unsayable | idle | informative

fn Visitor.worth(self, sentence: Str) -> Worth {
  line = @understand(:player, sentence)
  if line.remark is :knew_you_didnt | :thought_you_might and @heard.last()?.remark != :dont_know {
    return :unsayable
  }

  left = listen(@shelf, @heard + [line])
  if not left.any(gift => gift.color == @color) { return :unsayable }
  if left == @left() { :idle } else { :informative }
}

fn Visitor.is_safe(self, sentence: Str) -> Bool {
  exposed(@shelf, @heard + [@understand(:player, sentence)], @candidates()[0]).is_empty()
}

// A careful visitor rules a gift out whenever they can, and at a surprise keeps to the safe remarks
// if there are any. A careless one says anything that's true.
type Manner = careful | careless

fn Visitor.options(self, frame: Frame, manner: Manner) -> List<reader.Offer> {
  truths = reader.menu(frame).filter(offer => @worth(offer.sentence) is not :unsayable)
  if manner is :careless { return truths }
  safe = truths.filter(offer => @is_surprise and @is_safe(offer.sentence))
  allowed = if safe.is_empty() { truths } else { safe }
  informative = allowed.filter(offer => @worth(offer.sentence) is :informative)
  if informative.is_empty() { allowed } else { informative }
}

// Tries every remark that ought to be refused, and then makes one that ought not to be.
fn Visitor.speak(self, edit game: Game, manner: Manner, edit rng: Rng) {
  menu = reader.menu(game.frame())
  expect menu.size == 2 + 2 * @people.size
  for offer in menu.filter(offer => @worth(offer.sentence) is :unsayable) {
    screen = game.press(offer.key)
    expect screen.contains("That isn't true") or screen.contains("You can only say that")
  }

  choices = @options(game.frame(), manner)
  chosen = choices[rng.below(choices.size)]
  _ = game.press(chosen.key)
  expect reader.conversation(game.frame()).last()?.sentence == chosen.sentence
}

// Checks a screen that shows the first `count` lines.
fn Visitor.check_conversation(self, frame: Frame, count: Size) {
  lines = reader.conversation(frame)
  expect lines.map(said => @understand(said.speaker, said.sentence))
    == @heard[count - lines.size..count]
  expect (lines.last()?.number else 0) == count
}

// Returns what ought to be under the line with this number, after its crosses.
fn Visitor.warning(self, number: Int) -> Text {
  if not @is_surprise or @heard[number - 1].speaker is not :player { return "" }
  names = exposed(@shelf, @heard[..number], @candidates()[0]).map(gift => gift.item.name)
  if names.is_empty() { "" } else { "Cousin would know: {names.join(", ")}" }
}

// Checks the game's own crosses and warnings after the first `count` lines, and its reason for the
// latest.
fn Visitor.check_deductions(self, frame: Frame, count: Size) {
  losses = List.filled_by(count + 1, number => @lost_to(number))
  for drawn in reader.shelf(frame) {
    cause = losses.find_where(lost => lost.has(drawn.gift))
    expect drawn.style.strike == (cause is not none)
    expect drawn.tag.trim_prefix("✓") == if cause is some(number) { "×{number}" } else { "" }
  }

  for said in reader.conversation(frame) {
    names = losses[said.number].map(gift => gift.item.name)
    expect said.ruled_out == if names.is_empty() { "nothing" } else { names.join(", ") }
    expect said.warning == @warning(said.number)
  }

  if count == 0 { return }
  commentary = reader.commentary(frame)
  if losses[count].is_empty() {
    expect commentary.starts_with("Line {count} ruled nothing out.")
  } else {
    reason = commentary.trim_prefix("Line {count}: ")
    expect english.follow_reason(reason, @left_after(count - 1), losses[count - 1])
      == @left_after(count)
  }
}

// Talks until the turns run out, and calls `check` before each line and after the last. At a
// surprise, a careful visitor stops once they know the gift.
fn talk(edit game: Game, manner: Manner, seed: Int, check: fn(edit Game, Visitor)) -> Visitor {
  var visitor = Visitor.new(game.frame()), rng = random.new(seed)
  limit = game.app.level.turns
  for turn in 1..=limit {
    for speaker in copy visitor.people {
      expect game.press("").contains("Turn {turn} of {limit}")
      check(edit game, visitor)
      if speaker is :player {
        if visitor.is_surprise and manner is :careful and visitor.candidates().size == 1 {
          return visitor
        }

        visitor.speak(edit game, manner, edit rng)
      } else {
        game.wait_for_reply()
      }

      visitor.hear_last_line(game.frame())
    }
  }

  expect game.press("").contains("No turns left")
  check(edit game, visitor)
  visitor
}

test "every line on the screen is true, and every cross follows from the lines" {
  set_time_limit(120s)
  seed = each(0..4)
  var played = Game.new(each(Level.all), seed)
  _ = talk(edit played, :careless, seed, (edit game, visitor) => {
    frame = game.frame()
    drawn = reader.shelf(frame)
    expect drawn.map(cell => cell.gift) == visitor.shelf
      and reader.own_color(frame) == visitor.color
    expect visitor.candidates().any(gift => gift.item == game.real_gift().item)
    visitor.check_conversation(frame, visitor.heard.size)
    if game.app.level.is_guided {
      visitor.check_deductions(frame, visitor.heard.size)
    } else {
      expect not frame.text().contains("×") and not drawn.any(cell => cell.style.strike)
      expect not frame.text().contains("would know")
    }
  })
}

test "the menu keeps its wording, and the screen says whose turn it is" {
  set_time_limit(120s)
  var played = Game.new(each(Level.first_words, Level.cousin_visits))
  menu = reader.menu(played.frame())
  _ = talk(edit played, :careful, 0, (edit game, visitor) => {
    frame = game.frame()
    expect reader.menu(frame) == menu
    speaker = visitor.people[visitor.heard.size % visitor.people.size]
    expect frame.text().contains("Twin is thinking") == (speaker is :twin)
    expect frame.text().contains("Cousin is thinking") == (speaker is :cousin)
    can_speak = speaker is :player and not frame.text().contains("No turns left")
    can_answer = visitor.heard.last()?.remark == :dont_know
    for key in 1..=menu.size {
      expect reader.lit_keys(frame).has(key) == (can_speak and (can_answer or key is not 3 | 4))
    }
  })
}

test "a careful visitor wins every level from the screen alone" {
  set_time_limit(120s)
  seed = each(4..8)
  var game = Game.new(each(Level.all), seed)
  visitor = talk(edit game, :careful, seed, (edit _game, _) => {})
  [gift] = visitor.candidates() else panic("it isn't settled")
  expect game.press("\r{gift.item.name}\r").contains("Yes, it's the {gift.item.name}!")
}

test "a beginner who only says whether they know wins round 1" {
  var game = Game.new(:first_words, 0)
  var visitor = Visitor.new(game.frame())
  for _ in 0..2 {
    _ = game.press(if visitor.candidates().size > 1 { "1" } else { "2" })
    visitor.hear_last_line(game.frame())
    game.wait_for_reply()
    visitor.hear_last_line(game.frame())
  }

  expect game.press("").contains("No turns left")
  [gift] = visitor.candidates() else panic("it isn't settled")
  screen = game.press("\r{gift.item.name}\r")
  expect screen.contains("Yes, it's the") and screen.contains("★★★")
}

test "while anybody is thinking, h says to wait and does nothing else, even if you know the gift" {
  set_time_limit(120s)
  seed = each(0..2)
  var played = Game.new(each(Level.all), seed)
  _ = talk(edit played, :careless, seed, (edit game, visitor) => {
    if visitor.heard.size % visitor.people.size == 0 { return }
    above_notice = game.press(" ").lines()[..21].join("\n")
    for _ in 0..3 {
      expect game.press("h").starts_with(above_notice)
      expect game.notice() == "Wait for the answer."
    }
  })
}

test "when nobody is thinking, a hint's marks and words are what the visitor could have worked out" {
  set_time_limit(120s)
  seed = each(0..4)
  var played = Game.new(each(Level.all), seed)
  _ = talk(edit played, :careless, seed, (edit game, visitor) => {
    if visitor.heard.size % visitor.people.size != 0 { return }
    prompt = game.prompt()
    screen = game.press(" hh")
    frame = game.frame()
    kept = reader.shelf(frame).filter(drawn => drawn.tag.is_empty())
    expect kept.map(drawn => drawn.gift) == visitor.left()
    hint = reader.notice(frame).trim_prefix("Your marks are now up to date. ")
    if visitor.candidates().size == 1 {
      expect hint == "Only one gift of your color is left. Name it!"
    } else if screen.contains("No turns left") {
      expect hint == "The talk didn't settle it, so you'll have to guess."
    } else if prompt.starts_with("This round can't be won now.") {
      expect hint == prompt
    } else {
      (party, real) = (game.app.level.party, visitor.candidates()[0])
      model = Model { party, shelf: visitor.shelf, real, lines: visitor.heard }
      is_risk = visitor.is_surprise and model.safe(:player).is_empty()
      (preface, some(sentence)) = hint.cut_text("Try saying: ") else panic("it has no remark")
      expect preface == if is_risk { "Nothing is safe now. " } else { "" }
      expect visitor.understand(:player, sentence) == model.best_line(game.app.level.turns)
    }
  })
}

// Returns what the replay ought to say of this person after the first `count` lines.
fn Visitor.belief(self, person: Person, real: Gift, count: Size) -> Text {
  heading = match person {
    :player => "You, knowing {real.color.name}"
    :twin => "Twin, knowing {reader.prices[Int(real.price)]}"
    :cousin => "Cousin, knowing {reader.wrappings[Int(real.wrapping)]} {real.wrapping.name}"
  }

  names = look_alikes(@left_after(count), real, person).map(gift => gift.item.name)
  if names is [name] { return "{heading}: it's the {name}!" }
  "{heading}: {names[..names.size - 1].join(", ")} or {names[names.size - 1]}"
}

test "the verdict and each step of the replay agree with the visitor" {
  set_time_limit(120s)
  seed = each(0..4)
  var game = Game.new(each(Level.all), seed)
  visitor = talk(edit game, :careless, seed, (edit _game, _) => {})
  real = visitor.shelf.first_where(gift => gift.item == game.real_gift().item)
    else panic("it isn't drawn")
  candidates = visitor.candidates()
  named = visitor.shelf.filter(gift => gift.color == visitor.color)[seed % 2]
  verdict = if named != real {
    "No, it isn't the {named.item.name}. It's the {real.item.name}."
  } else if candidates.size > 1 {
    "A lucky guess! It's the {real.item.name},"
  } else if visitor.is_surprise
      and cousin_known_since(visitor.shelf, visitor.heard, real) is some(number) {
    "It's the {real.item.name}, but Cousin has known since line {number}."
  } else {
    "Yes, it's the {real.item.name}!"
  }

  expect game.press("\r{named.item.name}\r").contains(verdict)
  for count in 0..=visitor.heard.size {
    frame = game.frame()
    visitor.check_conversation(frame, count)
    visitor.check_deductions(frame, count)
    expect reader.shelf(frame).all(drawn => (drawn.tag == "✓") == (drawn.gift == real))
    expect reader.side_text(frame)
      == visitor.people.map(person => visitor.belief(person, real, count)).join(" ")
    _ = game.press(right)
  }
}
