// Plays out every conversation on the shelves of rounds 7 and 8, and has a slow model say what the
// replies and the verdict ought to be.
import random
import ./dealer { Level, deal }
import ./gifts { Gift }
import ./logic { Line }
import ./model { Model }
import ./round { Round }
import ./samples { for_cousin }
import ./talk { Talk }

// Counts the conversations that are lost by a player who may say any of `options` on each turn, and
// who names the gift once they know it.
fn losses(take round: Round, take model: Model, options: fn(Model) -> List<Line>) -> Int {
  while round.is_computers_turn() {
    model.lines.push(model.reply(round.talk.speaker))
    round.hear_reply()
    expect round.history.last()?.line == model.lines.last()
  }

  expect round.name_gift(model.real).verdict == model.verdict()
  if model.player_knows() or round.talk.is_over() {
    return if model.verdict() is :deduced { 0 } else { 1 }
  }

  lines = options(model)
  expect not lines.is_empty()
  var total = 0
  for line in lines {
    var next = copy round
    next.say(line.remark)
    total += losses(next, Model { ..model, lines: model.lines + [line] }, options)
  }

  total
}

fn expect_care_to_matter(opening: Talk, choices: [Gift]) {
  var heedless_losses = 0
  for real in choices {
    round = Round.new(opening, real)
    start = Model { party: :surprise, shelf: round.shelf, real }
    expect losses(round, start, model => model.best_of(model.safe(:player))) == 0
    expect losses(round, start, _ => [Line { speaker: :player, remark: :dont_know }]) == 1
    heedless_losses += losses(round, start, model => model.best_of(model.truths(:player)))
  }

  expect heedless_losses > 0
}

test "careful play always wins, 'I don't know' never does, and heedless play can lose" {
  set_time_limit(120s)
  var rng = random.new(each(0..12))
  round = deal(each(Level.the_surprise, Level.not_a_word), edit rng)
  expect_care_to_matter(round.talk, round.talk.clues.candidates(round.player_detail()))
}

test "the same goes for the ticket's shelf" {
  expect_care_to_matter(Talk.new(:surprise, for_cousin(), 3), for_cousin()[..2])
}

test "the replies and the verdict agree with the model, whatever true things you say" {
  set_time_limit(120s)
  real = each(for_cousin())
  round = Round.new(Talk.new(:surprise, for_cousin(), 3), real)
  _ = losses(
    round,
    Model { party: :surprise, shelf: for_cousin(), real },
    model => model.truths(:player),
  )
}
