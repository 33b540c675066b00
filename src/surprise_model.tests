// Plays out every conversation on the shelves of rounds 7 and 8, and has a slow model say what the
// replies and the verdict ought to be. The model uses only the slow listener.
import random
import ./dealer { Level, deal }
import ./gifts { Gift, Person }
import ./listener { cousin_known_since, exposed, listen, look_alikes }
import ./logic { Line, Remark }
import ./round { Round, Verdict }
import ./samples { for_cousin }
import ./talk { Talk }

type Model { shelf: List<Gift>, real: Gift, lines: List<Line> = [] }

fn Model.left(self) -> List<Gift> { listen(@shelf, @lines) }

fn Model.player_knows(self) -> Bool { look_alikes(@left(), @real, :player).size == 1 }

// Lists the true remarks, in the computer's order of preference.
fn Model.truths(self, speaker: Person) -> List<Line> {
  [a, b] = Person.all.filter(other => other != speaker) else panic("there are three people")
  remarks: List<Remark> = [
    :know,
    :knew_you_didnt,
    :dont_know,
    :doesnt_know(a),
    :doesnt_know(b),
    :thought_you_might,
    :might_know(a),
    :might_know(b),
  ]
  can_answer = @lines.last()?.remark == :dont_know
  remarks
    .filter(remark => can_answer or remark is not :knew_you_didnt | :thought_you_might)
    .map(remark => Line { speaker, remark })
    .filter(line => listen(@shelf, @lines + [line]).has(@real))
}

fn Model.safe(self, speaker: Person) -> List<Line> {
  @truths(speaker).filter(line => exposed(@shelf, @lines + [line], @real).is_empty())
}

fn Model.best_of(self, options: [Line]) -> List<Line> {
  left = @left()
  informative = options.filter(line => listen(@shelf, @lines + [line]) != left)
  if informative.is_empty() { copy options } else { informative }
}

fn Model.reply(self, speaker: Person) -> Line {
  if speaker is :twin and @best_of(@safe(:twin)).first() is some(line) { return line }
  @best_of(@truths(speaker))[0]
}

fn Model.verdict(self) -> Verdict {
  if not @player_knows() { return :lucky }
  if cousin_known_since(@shelf, @lines, @real) is some(number) {
    :spoiled(Size(number))
  } else {
    :deduced
  }
}

// Counts the conversations that are lost by a player who may say any of `options` on each turn, and
// who names the gift once they know it.
fn losses(take round: Round, take model: Model, options: fn(Model) -> List<Line>) -> Int {
  while round.is_computers_turn() {
    model.lines.push(model.reply(round.talk.speaker))
    round.hear_reply()
    expect round.history.last()?.line == model.lines.last()
  }

  expect round.name_gift(model.real).verdict == model.verdict()
  if model.player_knows() or round.talk.is_over() {
    return if model.verdict() is :deduced { 0 } else { 1 }
  }

  lines = options(model)
  expect not lines.is_empty()
  var total = 0
  for line in lines {
    var next = copy round
    next.say(line.remark)
    total += losses(next, Model { ..model, lines: model.lines + [line] }, options)
  }

  total
}

fn expect_care_to_matter(opening: Talk, choices: [Gift]) {
  var heedless_losses = 0
  for real in choices {
    round = Round.new(opening, real)
    start = Model { shelf: round.shelf, real }
    expect losses(round, start, model => model.best_of(model.safe(:player))) == 0
    expect losses(round, start, _ => [Line { speaker: :player, remark: :dont_know }]) == 1
    heedless_losses += losses(round, start, model => model.best_of(model.truths(:player)))
  }

  expect heedless_losses > 0
}

test "careful play always wins, 'I don't know' never does, and heedless play can lose" {
  set_time_limit(120s)
  var rng = random.new(each(0..12))
  round = deal(each(Level.the_surprise, Level.not_a_word), edit rng)
  expect_care_to_matter(round.talk, round.talk.clues.candidates(round.player_detail()))
}

test "the same goes for the ticket's shelf" {
  expect_care_to_matter(Talk.new(:surprise, for_cousin(), 3), for_cousin()[..2])
}

test "the replies and the verdict agree with the model, whatever true things you say" {
  set_time_limit(120s)
  real = each(for_cousin())
  round = Round.new(Talk.new(:surprise, for_cousin(), 3), real)
  _ = losses(round, Model { shelf: for_cousin(), real }, model => model.truths(:player))
}
