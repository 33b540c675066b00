// Plays out every conversation on a shelf, and has the slow model say what each hint ought to be.
import random
import ./dealer { Level, deal }
import ./hint
import ./listener { look_alikes }
import ./model { Model }
import ./round { Round }

fn is_over(model: Model, turn_limit: Size) -> Bool {
  model.lines.size == turn_limit * model.people().size
}

fn after_replies(take model: Model) -> Model {
  for speaker in model.people()[1..] { model.lines.push(model.reply(speaker)) }
  model
}

fn will_be_called_lost(model: Model, turn_limit: Size) -> Bool {
  if is_over(model, turn_limit) { return false }
  if model.winnable(turn_limit) == 0 { return true }
  not model.player_knows()
    and will_be_called_lost(after_replies(model.after(model.best_line(turn_limit))), turn_limit)
}

// For some gift that draws these replies, the ticket's hints would break rule 14.
fn breaks_rule_14(model: Model, turn_limit: Size) -> Bool {
  look_alikes(model.left(), model.real, :player).any(real => {
    var replayed = Model { ..model, real, lines: [] }
    while replayed.lines.size < model.lines.size {
      replayed = after_replies(replayed.after(replayed.best_line(turn_limit)))
    }

    replayed.lines == model.lines and will_be_called_lost(replayed, turn_limit)
  })
}

// Returns how many hints passed over the best remark.
fn check_every_talk(take round: Round, model: Model, was_lost: Bool) -> Int {
  while round.is_computers_turn() { round.hear_reply() }
  (given, limit) = (hint.suggest(round), round.turn_limit)
  if model.player_knows() or is_over(model, limit) {
    expect given == if model.player_knows() { :name_it } else { :guess }
    return 0
  }

  is_lost = was_lost or model.winnable(limit) == 0
  (best, usual) = (model.best_line(limit), model.reply(:player))
  expected = if best != usual and breaks_rule_14(model, limit) { usual } else { best }
  is_risk = model.party is :surprise and model.safe(:player).is_empty()
  expect given
    == if is_lost {
      :give_up
    } else if is_risk {
      :risk(expected.remark)
    } else {
      :say(expected.remark)
    }

  var passed_over = if expected == best { 0 } else { 1 }
  for line in model.truths(:player) {
    var next = copy round
    next.say(line.remark)
    passed_over += check_every_talk(next, after_replies(model.after(line)), is_lost)
  }

  passed_over
}

fn check_shelf(level: Level, seed: Int) -> Int {
  var rng = random.new(seed)
  dealt = deal(level, edit rng)
  dealt.talk.clues.candidates(dealt.player_detail()).sum(real => {
    model = Model { party: level.party, shelf: dealt.shelf, real }
    check_every_talk(Round.new(dealt.talk, real), model, false)
  })
}

test "whatever you've said, a hint keeps the most gifts winnable, and breaks ties in order" {
  set_time_limit(120s)
  expect check_shelf(each(Level.all), each(0..8)) == 0
}

test "on a shelf with a trap, that's so at all but the one point where it would break rule 14" {
  set_time_limit(120s)
  expect check_shelf(:not_a_word, each(1973, 10659, 23078, 26399, 28260)) == 1
}
