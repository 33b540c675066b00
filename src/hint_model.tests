// Plays out every conversation on a shelf, and has the slow model say what each hint ought to be.
import random
import ./dealer { Level, deal }
import ./hint { Hint }
import ./model { Model }
import ./round { Round }

fn expected_hint(model: Model, turn_limit: Size) -> Hint {
  if model.player_knows() { return :name_it }
  if model.lines.size == turn_limit * model.people().size { return :guess }
  remark = model.best_line(turn_limit).remark
  is_risk = model.party is :surprise and model.safe(:player).is_empty()
  if is_risk { :risk(remark) } else { :say(remark) }
}

fn check_every_talk(take round: Round, take model: Model) {
  while round.is_computers_turn() {
    model.lines.push(model.reply(round.talk.speaker))
    round.hear_reply()
  }

  expect hint.suggest(round.talk, round.player_detail()) == expected_hint(model, round.turn_limit)
  if round.talk.is_over() or model.player_knows() { return }
  for line in model.truths(:player) {
    var next = copy round
    next.say(line.remark)
    check_every_talk(next, model.after(line))
  }
}

fn check_shelf(level: Level, seed: Int) {
  var rng = random.new(seed)
  dealt = deal(level, edit rng)
  for real in dealt.talk.clues.candidates(dealt.player_detail()) {
    check_every_talk(Round.new(dealt.talk, real), Model {
      party: level.party,
      shelf: dealt.shelf,
      real,
    })
  }
}

test "whatever you've said, a hint keeps the most gifts winnable, and breaks ties in order" {
  set_time_limit(120s)
  check_shelf(each(Level.all), each(0..8))
}
