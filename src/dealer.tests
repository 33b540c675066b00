import ./driver { real_gift }
import ./listener { listen }
import ./samples { names }

test "every level deals a full shelf, with no name or place used twice" {
  level = each(Level.all)
  var rng = random.new(each(0..5))
  round = deal(level, edit rng)
  shape = shape_of(level)
  expect round.shelf.size == shape.gifts
  expect Set.of(round.shelf.map(gift => gift.item)).size == shape.gifts
  expect Set.of(round.shelf.map(gift => (gift.color, gift.price))).size == shape.gifts
  expect round.talk.clues.candidates(round.player_detail()).size
    >= if level is :not_a_word { 3 } else { 2 }
}

expect [shape_of(:the_surprise).gifts, shape_of(:not_a_word).gifts] == [10, 12]

test "careful play wins every level, and a slow listener agrees after each line" {
  set_time_limit(120s)
  var rng = random.new(each(0..10))
  var round = deal(each(Level.all), edit rng)
  while not round.talk.is_over() {
    if round.is_players_turn() {
      if round.talk.party is :surprise and round.talk.clues.knows(round.player_detail()) { break }
      round.say(rng.choice(round.remarks(:careful)) else panic("there's nothing to say"))
    } else {
      round.hear_reply()
    }

    expect round.talk.clues.possible
      == listen(round.shelf, round.history.map(spoken => spoken.line))
  }

  [gift] = round.talk.clues.candidates(round.player_detail()) else panic("it isn't settled")
  expect round.name_gift(gift).verdict == :deduced
}

// Tries every remark on each turn, and has the slow listener judge each conversation that results.
fn expect_every_talk_to_settle(take round: Round, gift: Gift) {
  while round.is_computers_turn() { round.hear_reply() }
  if round.talk.is_over() {
    left = listen(round.shelf, round.history.map(spoken => spoken.line))
    expect left.filter(other => other.color == gift.color) == [gift]
    return
  }

  for remark in round.talk.party.remarks(:player) {
    var next = copy round
    next.say(remark) catch _ { continue }
    expect_every_talk_to_settle(next, gift)
  }
}

test "round 1 starts unsolved, and any true remarks settle any gift of your color" {
  set_time_limit(120s)
  var rng = random.new(each(0..40))
  round = deal(:first_words, edit rng)
  choices = round.talk.clues.candidates(round.player_detail())
  expect choices.size >= 2
  for gift in choices {
    expect_every_talk_to_settle(Round.new(round.talk, gift), gift)
  }
}

test "a seed starts rounds 2 to 6 on the shelves that it always has" {
  dealt = Level.all[1..6].map(level => {
    var rng = random.new(1)
    round = deal(level, edit rng)
    "{real_gift(round).item.name}: {names(round.shelf)}"
  })

  expect dealt == [
    "oboe: apron oboe jigsaw vase easel teapot puppet drum banjo mug",
    "teapot: scarf watch mug hat oboe atlas clock yoyo candle puppet teapot lamp",
    "hat: oboe robot scarf quilt puppet mug atlas jigsaw easel hat",
    "flute: jigsaw watch flute robot drum mug candle oboe lamp apron yoyo quilt",
    "robot: apron teapot flute yoyo watch lamp puppet mug candle quilt atlas kite hat robot vase",
  ]
}

expect Level.all.map(level => level.turns) == [2, 3, 3, 3, 3, 4, 3, 3]

expect Level.all.filter(level => level.party.has_cousin).map(level => level.number())
  == [4, 5, 6, 7, 8]

expect Level.all.filter(level => level.is_guided).map(level => level.number()) == [1, 4, 7]

test "a gift's place on the shelf doesn't tell whether it's the real one" {
  set_time_limit(120s)
  var rng = random.new(0), places = List<Int>()
  while places.size < 200 {
    round = deal(:first_words, edit rng)
    expect round.shelf.map(gift => (Int(gift.color), Int(gift.price))).is_sorted()
    if round.talk.clues.candidates(round.player_detail()) is [cheaper, _] {
      places.push(if real_gift(round) == cheaper { 0 } else { 1 })
    }
  }

  // A fair draw gives 100, and this allows four standard deviations.
  expect 72 <= places.sum() <= 128
}
