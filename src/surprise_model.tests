// Plays out every conversation on the shelves of rounds 7 and 8, and has a slow model say what the
// replies and the verdict ought to be.
import random
import ./dealer { Level, deal }
import ./gifts { Gift }
import ./logic { Line }
import ./model { Model }
import ./samples { for_cousin }
import ./talk { Talk }
import ./walk { every_point }

// Counts the conversations that are lost by a player who may say any of `options` on each turn, and
// who names the gift once they know it.
fn losses(opening: Talk, real: Gift, options: fn(Model) -> List<Line>) -> Int {
  points = every_point(opening, real, until: :gift_is_known, options)
  for point in points {
    expect point.round.name_gift(real).verdict == point.model.verdict()
  }

  points.count(point => point.is_last and point.model.verdict() is not :deduced)
}

fn expect_care_to_matter(opening: Talk, choices: [Gift]) {
  var heedless_losses = 0
  for real in choices {
    expect losses(opening, real, model => model.best_of(model.safe(:player))) == 0
    expect losses(opening, real, _ => [Line { speaker: :player, remark: :dont_know }]) == 1
    heedless_losses += losses(opening, real, model => model.best_of(model.truths(:player)))
  }

  expect heedless_losses > 0
}

test "at a surprise, careful play always wins, 'I don't know' never does, and heedless play can lose" {
  set_time_limit(120s)
  var rng = random.new(each(0..12))
  round = deal(each(Level.the_surprise, Level.not_a_word), edit rng)
  expect_care_to_matter(round.talk, round.talk.clues.candidates(round.player_detail()))
}

test "careful play wins the sample shelf for Cousin, where passive and heedless play lose" {
  expect_care_to_matter(Talk.new(:surprise, for_cousin(), 3), for_cousin()[..2])
}

test "at a surprise, the replies and the verdict agree with the model, whatever true things you say" {
  set_time_limit(120s)
  _ = losses(
    Talk.new(:surprise, for_cousin(), 3),
    each(for_cousin()),
    model => model.truths(:player),
  )
}
