import ./listener { listen }

test "every level deals a full shelf, with no name or place used twice" {
  level = each(Level.all)
  var rng = random.new(each(0..5))
  round = deal(level, edit rng)
  shape = shape_of(level)
  expect round.shelf.size == shape.gifts
  expect Set.of(round.shelf.map(gift => gift.item)).size == shape.gifts
  expect Set.of(round.shelf.map(gift => (gift.color, gift.price))).size == shape.gifts
  expect round.talk.clues.candidates(round.player_detail()).size >= 2
}

test "useful remarks win every level, and a slow listener agrees after each line" {
  set_time_limit(120s)
  var rng = random.new(each(0..10))
  var round = deal(each(Level.all), edit rng)
  while not round.talk.is_over() {
    if round.is_players_turn() {
      round.say(rng.choice(round.useful_remarks()) else panic("there's nothing to say"))
    } else {
      round.hear_reply()
    }

    expect round.talk.clues.possible
      == listen(round.shelf, round.history.map(spoken => spoken.line))
  }

  [gift] = round.talk.clues.candidates(round.player_detail()) else panic("it isn't settled")
  expect round.name_gift(gift).verdict == :deduced
}

expect Level.all.map(level => level.turns) == [2, 3, 3, 3, 3, 4]

expect Level.all.filter(level => level.party is :with_cousin).map(level => level.number())
  == [4, 5, 6]

expect Level.all.filter(level => level.is_guided).map(level => level.number()) == [1, 4]

test "a gift's place on the shelf doesn't tell whether it's the real one" {
  set_time_limit(120s)
  var rng = random.new(0), places = List<Int>()
  while places.size < 200 {
    round = deal(:first_words, edit rng)
    expect round.shelf.map(gift => (Int(gift.color), Int(gift.price))).is_sorted()
    if round.talk.clues.candidates(round.player_detail()) is [cheaper, _] {
      places.push(if round.name_gift(cheaper).gift == cheaper { 0 } else { 1 })
    }
  }

  // A fair draw gives 100, and this allows four standard deviations.
  expect 72 <= places.sum() <= 128
}
