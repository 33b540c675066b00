// Plays out every conversation on a shelf, in the game and in the slow model side by side.
import random
import ./dealer { Level, deal }
import ./gifts { Gift }
import ./logic { Line }
import ./model { Model }
import ./round { Round }
import ./talk { Talk }

// A moment when the player's turn has come, or the talk is over.
pub data Point {
  round: Round,
  model: Model,
  // The game had called the round lost by the player's previous turn.
  was_called_lost: Bool,
  is_last: Bool,
}

// Whether the player stops talking once they know the gift.
pub type Until = gift_is_known | talk_is_over

// Lists each point that's reached by a player who may say any of `options` on each turn. Every
// reply on the way has to be the one that the model predicts.
pub fn every_point(
  opening: Talk,
  real: Gift,
  until: Until,
  options: fn(Model) -> List<Line>,
) -> List<Point> {
  model = Model { party: opening.party, shelf: opening.clues.possible, real }
  points_from(Round.new(opening, real), model, was_called_lost: false, until, options)
}

fn points_from(
  take round: Round,
  take model: Model,
  was_called_lost: Bool,
  until: Until,
  options: fn(Model) -> List<Line>,
) -> List<Point> {
  while round.is_computers_turn() {
    model.lines.push(model.reply(round.talk.speaker))
    round.hear_reply()
    expect round.history.last()?.line == model.lines.last()
  }

  is_last = model.is_over(round.turn_limit) or (until is :gift_is_known and model.player_knows())
  var points: List<Point> = [Point { round, model, was_called_lost, is_last }]
  if is_last { return points }
  lines = options(model)
  expect not lines.is_empty()
  for line in lines {
    var next = copy round
    next.say(line.remark)
    points.append(points_from(next, model.after(line), round.is_called_lost, until, options))
  }

  points
}

// Deals a shelf, and tries every true remark with each gift of the player's color as the real one.
pub fn every_point_of_deal(level: Level, seed: Int, until: Until) -> List<Point> {
  var rng = random.new(seed), points = List<Point>()
  dealt = deal(level, edit rng)
  for real in dealt.talk.clues.candidates(dealt.player_detail()) {
    points.append(every_point(dealt.talk, real, until, model => model.truths(:player)))
  }

  points
}
