// Plays out every conversation on a shelf, and has the slow model say what each hint ought to be.
import ./dealer { Level }
import ./hint
import ./listener { look_alikes }
import ./model { Model }
import ./walk { Point, every_point_of_deal }

fn after_replies(take model: Model) -> Model {
  for speaker in model.people()[1..] { model.lines.push(model.reply(speaker)) }
  model
}

fn will_be_called_lost(model: Model, turn_limit: Size) -> Bool {
  if model.is_over(turn_limit) { return false }
  if model.winnable(turn_limit) == 0 { return true }
  not model.player_knows()
    and will_be_called_lost(after_replies(model.after(model.best_line(turn_limit))), turn_limit)
}

// For some gift that draws these replies, making the best remark on every turn leads here, and then
// gets the round called lost.
fn is_trap(model: Model, turn_limit: Size) -> Bool {
  look_alikes(model.left(), model.real, :player).any(real => {
    var replayed = Model { ..model, real, lines: [] }
    while replayed.lines.size < model.lines.size {
      replayed = after_replies(replayed.after(replayed.best_line(turn_limit)))
    }

    replayed.lines == model.lines and will_be_called_lost(replayed, turn_limit)
  })
}

// Returns true if the hint passes over the best remark.
fn check_hint(point: Point) -> Bool {
  (given, model, limit) = (hint.suggest(point.round), point.model, point.round.turn_limit)
  if point.is_last {
    expect given == if model.player_knows() { :name_it } else { :guess }
    return false
  }

  is_lost = point.was_called_lost or model.winnable(limit) == 0
  expect point.round.is_called_lost == is_lost
  (best, usual) = (model.best_line(limit), model.reply(:player))
  expected = if best != usual and is_trap(model, limit) { usual } else { best }
  is_risk = model.party is :surprise and model.safe(:player).is_empty()
  expect given
    == if is_lost {
      :give_up
    } else if is_risk {
      :risk(expected.remark)
    } else {
      :say(expected.remark)
    }

  expected != best
}

fn check_hints_and_count_traps(level: Level, seed: Int) -> Int {
  every_point_of_deal(level, seed, until: :gift_is_known).count(check_hint)
}

test "whatever you've said, a hint keeps the most gifts winnable, and breaks ties in order" {
  set_time_limit(120s)
  expect check_hints_and_count_traps(each(Level.all), each(0..8)) == 0
}

test "on a shelf with a trap, a hint passes over the best remark at just that one point" {
  set_time_limit(120s)
  expect check_hints_and_count_traps(:not_a_word, each(1973, 10659, 23078, 26399, 28260)) == 1
}
