// The levels, and how a shelf is dealt for each.
import random { Rng }
import ./gifts { Color, Gift, Item, Price, Wrapping }
import ./logic { would_know }
import ./round { Round }
import ./solver { Play, is_solvable }
import ./talk { Party, Talk }

// In a guided level the game crosses gifts out. In the others the player does.
pub table Level | title: Str        | party: Party | is_guided: Bool | turns: Size {
  first_words   | "First words"     | :twins       | true            | 2
  own_pencil    | "Your own pencil" | :twins       | false           | 3
  nobody_knows  | "Nobody knows"    | :twins       | false           | 3
  cousin_visits | "A cousin visits" | :with_cousin | true            | 3
  three_heads   | "Three heads"     | :with_cousin | false           | 3
  whole_shop    | "The whole shop"  | :with_cousin | false           | 4
  the_surprise  | "The surprise"    | :surprise    | true            | 3
  not_a_word    | "Not a word"      | :surprise    | false           | 3
}

// At least `choices` gifts have the player's color, and none of those is sure to be learned in
// fewer than `depth` turns.
data Shape { colors: Size, prices: Size, gifts: Size, choices: Size, depth: Size }

table shape_of(level: Level) -> Shape {
  :first_words   => Shape { colors: 4, prices: 5, gifts: 9, choices: 2, depth: 1 }
  :own_pencil    => Shape { colors: 4, prices: 5, gifts: 10, choices: 3, depth: 1 }
  :nobody_knows  => Shape { colors: 5, prices: 5, gifts: 12, choices: 3, depth: 2 }
  :cousin_visits => Shape { colors: 4, prices: 4, gifts: 10, choices: 3, depth: 2 }
  :three_heads   => Shape { colors: 4, prices: 5, gifts: 12, choices: 3, depth: 2 }
  :whole_shop    => Shape { colors: 5, prices: 5, gifts: 15, choices: 4, depth: 2 }
  :the_surprise  => Shape { colors: 4, prices: 4, gifts: 10, choices: 2, depth: 1 }
  :not_a_word    => Shape { colors: 4, prices: 5, gifts: 12, choices: 3, depth: 1 }
}

// The play that has to be enough to win. Only the first level forgives a wasted turn.
fn Level.play(self) -> Play {
  if self is :first_words { :careless } else { :careful }
}

pub fn Level.number(self) -> Int { Int(self) + 1 }

claim every level: Level { (level.party is :surprise) == (level.number() is 7 | 8) }

pub fn Level.next(self) -> Level? { Level.all.get(Int(self) + 1) }

// No two gifts share a name, or both a color and a price. Otherwise one couldn't be typed, or
// wouldn't be drawn.
pub spec fn is_unambiguous(shelf: [Gift]) -> Bool {
  shelf.all_distinct(gift => gift.item) and shelf.all_distinct(gift => (gift.color, gift.price))
}

fn grid(shape: Shape) -> List<(Color, Price)> {
  claim result.all_distinct(place => place)

  var places = List<(Color, Price)>()
  for row, color in Color.all[..shape.colors] {
    invariant every place in places { Int(place.0) < row }

    for price in Price.all[..shape.prices] { places.push((color, price)) }
  }

  places
}

// The gifts are listed by color and then by price.
fn random_shelf(shape: Shape, edit rng: Rng) -> List<Gift> {
  claim is_unambiguous(result)

  items = rng.sample(Item.all, shape.gifts)
  places = rng.sample(grid(shape), shape.gifts)
  prove items.all_distinct(item => item)
  var shelf = List<Gift>()
  for index, (color, price) in places {
    invariant shelf.size == index <= items.size
    invariant every at, gift in shelf {
      gift.item == items[at] and (gift.color, gift.price) == places[at]
    }

    wrapping = Wrapping.all[rng.below(Wrapping.all.size)]
    shelf.push(Gift { item: items[index], color, price, wrapping })
  }

  shelf.sorted_by(gift => (Int(gift.color), Int(gift.price)))
}

// At a surprise, what the player says has to matter. `choices` has the gifts of their color.
fn needs_care(opening: Talk, choices: [Gift]) -> Bool {
  not choices.any(gift => is_solvable(opening, gift, :passive))
    and not choices.all(gift => is_solvable(opening, gift, :heedless))
}

// Tries shelves until one suits the level. The real gift is drawn last, so the way that shelves are
// chosen doesn't favor one gift of the player's color over another.
pub fn deal(level: Level, edit rng: Rng) -> Round {
  claim result.talk.party == level.party and result.turn_limit == level.turns
  claim result.history.is_empty() and is_unambiguous(result.shelf)
  claim result.talk.turns_left == level.turns

  // Careful play wins for every gift of the player's color, so the round starts on track.
  claim every gift in result.shelf {
    if gift.has(result.player_detail()) { solver.will_be_won(result.talk, gift, :careful) }
  }

  // In round 1 any true remarks will do, whichever gift of the player's color it is.
  claim if level is :first_words {
    every gift in result.shelf {
      if gift.has(result.player_detail()) { solver.will_be_won(result.talk, gift, :careless) }
    }
  }

  // At a surprise, "I don't know" alone never wins, and play that's heedless of safety can lose.
  claim if level.party is :surprise {
    (every gift in result.shelf {
      if gift.has(result.player_detail()) { not solver.will_be_won(result.talk, gift, :passive) }
    })
      and any gift in result.shelf {
        gift.has(result.player_detail()) and not solver.will_be_won(result.talk, gift, :heedless)
      }
  }

  // A shelf that needed no talk would be solvable too.
  claim not would_know(result.shelf, result.player_detail())

  shape = shape_of(level)
  loop {
    shelf = random_shelf(shape, edit rng)
    opening = Talk.new(level.party, shelf, level.turns)
    hurried = Talk.new(level.party, shelf, shape.depth - 1)
    choices = opening.clues.candidates(:color(Color.all[rng.below(shape.colors)]))
    if choices.size >= shape.choices
        and choices.all(gift => is_solvable(opening, gift, level.play()))
        and not choices.any(gift => is_solvable(hurried, gift, :careful))
        and (level.party is not :surprise or needs_care(opening, choices)) {
      prove every gift in choices { solver.will_be_won(opening, gift, :careful) } by {
        if level is :first_words { solver.care_does_no_harm(opening, gift) }
      }

      return Round.new(opening, choices[rng.below(choices.size)])
    }
  }
}
