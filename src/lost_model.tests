// Plays out every conversation on a shelf, and has the slow model say when the round is lost.
import ./dealer { Level }
import ./walk { every_point_of_deal }

fn check_when_called_lost(level: Level, seed: Int) {
  for point in every_point_of_deal(level, seed, until: :talk_is_over) {
    (round, model) = (point.round, point.model)
    if point.was_called_lost { expect round.name_gift(model.real).verdict is not :deduced }
    expect round.talk.is_over() == point.is_last
    if point.is_last { continue }
    has_hope = model.winnable(round.turn_limit) > 0
    expect round.is_called_lost == (point.was_called_lost or not has_hope)
  }
}

test "a round is called lost from the first turn on which no gift of your color can be won" {
  set_time_limit(120s)
  check_when_called_lost(each(Level.all), each(0..3))
}

test "a round is called lost on the right turn on rare shelves, where other gifts or replies win" {
  set_time_limit(120s)
  (level, seed) = each(
    // The real gift is lost while another can be won.
    (Level.cousin_visits, 37),
    (Level.the_surprise, 19),
    // There would be a way to win if the others made different true replies.
    (Level.three_heads, 43),
    (Level.the_surprise, 146),
    // After the round is lost, a reply opens a way to win with another gift.
    (Level.not_a_word, 4017),
  )
  check_when_called_lost(level, seed)
}
