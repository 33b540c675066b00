// Plays out every conversation on a shelf, and has the slow model say when the round is lost.
import random
import ./dealer { Level, deal }
import ./model { Model }
import ./round { Round }

fn check_every_talk(take round: Round, take model: Model, was_told: Bool) {
  while round.is_computers_turn() {
    model.lines.push(model.reply(round.talk.speaker))
    round.hear_reply()
    expect round.history.last()?.line == model.lines.last()
  }

  if was_told { expect round.name_gift(model.real).verdict is not :deduced }
  if round.talk.is_over() { return }
  has_hope = model.winnable(round.turn_limit) > 0
  expect round.is_plainly_lost == (was_told or not has_hope)
  for line in model.truths(:player) {
    var next = copy round
    next.say(line.remark)
    check_every_talk(next, model.after(line), round.is_plainly_lost)
  }
}

fn check_shelf(level: Level, seed: Int) {
  var rng = random.new(seed)
  dealt = deal(level, edit rng)
  for real in dealt.talk.clues.candidates(dealt.player_detail()) {
    model = Model { party: level.party, shelf: dealt.shelf, real }
    check_every_talk(Round.new(dealt.talk, real), model, false)
  }
}

test "a round is called lost from the first turn on which no gift of your color can be won" {
  set_time_limit(120s)
  check_shelf(each(Level.all), each(0..3))
}

test "the same goes for some rare shelves" {
  set_time_limit(120s)
  (level, seed) = each(
    // The real gift is lost while another can be won.
    (Level.cousin_visits, 37),
    (Level.the_surprise, 19),
    // There would be a way to win if the others made different true replies.
    (Level.three_heads, 43),
    (Level.the_surprise, 146),
    // After the round is lost, a reply opens a way to win with another gift.
    (Level.not_a_word, 4017),
  )
  check_shelf(level, seed)
}
