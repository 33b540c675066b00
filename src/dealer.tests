import ./gifts { Person }
import ./logic { Line }

// A slow model of a listener. It works from the transcript alone, and by counting gifts.
fn look_alikes(possible: [Gift], gift: Gift, person: Person) -> List<Gift> {
  possible.filter(other => match person {
    :player => other.color == gift.color
    :twin => other.price == gift.price
    :cousin => other.wrapping == gift.wrapping
  })
}

fn is_sure(possible: [Gift], gift: Gift, speaker: Person, other: Person) -> Bool {
  look_alikes(possible, gift, speaker).all(alike => look_alikes(possible, alike, other).size > 1)
}

fn listen(shelf: [Gift], lines: [Line]) -> List<Gift> {
  var stages: List<List<Gift>> = [copy shelf]
  for at, line in lines {
    (now, speaker) = (stages[at], line.speaker)
    stages.push(now.filter(gift => match line.remark {
      :dont_know => look_alikes(now, gift, speaker).size > 1
      :know => look_alikes(now, gift, speaker).size == 1
      :knew_you_didnt => is_sure(stages[at - 1], gift, speaker, lines[at - 1].speaker)
      :thought_you_might => not is_sure(stages[at - 1], gift, speaker, lines[at - 1].speaker)
      :doesnt_know(other) => is_sure(now, gift, speaker, other)
      :might_know(other) => not is_sure(now, gift, speaker, other)
    }))
  }

  stages[lines.size]
}

test "every level deals a full shelf, with no name or place used twice" {
  level = each(Level.all)
  var rng = random.new(each(0..5))
  round = deal(level, edit rng)
  shape = shape_of(level)
  expect round.shelf.size == shape.gifts
  expect Set.of(round.shelf.map(gift => gift.item)).size == shape.gifts
  expect Set.of(round.shelf.map(gift => (gift.color, gift.price))).size == shape.gifts
  expect round.talk.clues.candidates(round.player_detail()).size >= 2
}

test "useful remarks win every level, and a slow listener agrees after each line" {
  set_time_limit(120s)
  var rng = random.new(each(0..10))
  var round = deal(each(Level.all), edit rng)
  while not round.talk.is_over() {
    if round.is_players_turn() {
      round.say(rng.choice(round.useful_remarks()) else panic("there's nothing to say"))
    } else {
      round.hear_reply()
    }

    expect round.talk.clues.possible
      == listen(round.shelf, round.history.map(spoken => spoken.line))
  }

  [gift] = round.talk.clues.candidates(round.player_detail()) else panic("it isn't settled")
  expect round.name_gift(gift).verdict == :deduced
}

expect Level.all.map(level => level.turns) == [2, 3, 3, 3, 3, 4]

expect Level.all.filter(level => level.party is :with_cousin).map(level => level.number())
  == [4, 5, 6]

expect Level.all.filter(level => level.is_guided).map(level => level.number()) == [1, 4]

test "a gift's place on the shelf doesn't tell whether it's the real one" {
  set_time_limit(120s)
  var rng = random.new(0), places = List<Int>()
  while places.size < 200 {
    round = deal(:first_words, edit rng)
    expect round.shelf.map(gift => (Int(gift.color), Int(gift.price))).is_sorted()
    if round.talk.clues.candidates(round.player_detail()) is [cheaper, _] {
      places.push(if round.name_gift(cheaper).gift == cheaper { 0 } else { 1 })
    }
  }

  // A fair draw gives 100, and this allows four standard deviations.
  expect 72 <= places.sum() <= 128
}
