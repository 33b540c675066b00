// Gifts, and the one detail of a gift that each person is told.

pub type Item =
  | apron
  | atlas
  | banjo
  | candle
  | clock
  | drum
  | easel
  | flute
  | globe
  | hat
  | jigsaw
  | kite
  | lamp
  | mug
  | oboe
  | puppet
  | quilt
  | robot
  | scarf
  | teapot
  | vase
  | watch
  | yoyo

pub type Color = red | yellow | green | blue | purple

pub table Price | dollars: Int {
  five          | 5
  ten           | 10
  fifteen       | 15
  twenty        | 20
  twenty_five   | 25
}

pub table Wrapping | symbol: Str {
  dots             | "●"
  trees            | "▲"
  checks           | "■"
  hearts           | "♥"
}

pub data Gift { item: Item, color: Color, price: Price, wrapping: Wrapping = :dots }

pub table Person | title: Str {
  player         | "You"
  twin           | "Twin"
  cousin         | "Cousin"
}

pub type Detail = color(Color) | price(Price) | wrapping(Wrapping)

// Returns what this person is told about the gift.
pub fn Gift.detail(self, person: Person) -> Detail {
  match person {
    :player => :color(@color)
    :twin => :price(@price)
    :cousin => :wrapping(@wrapping)
  }
}

pub fn Gift.has(self, detail: Detail) -> Bool {
  match detail {
    :color(color) => @color == color
    :price(price) => @price == price
    :wrapping(wrapping) => @wrapping == wrapping
  }
}

// Both the code and its claims use `detail` and `has`, so a slip in either would hide in both.
pub proof fn each_person_knows_one_detail(real: Gift, other: Gift) {
  claim other.has(real.detail(:player)) == (other.color == real.color)
  claim other.has(real.detail(:twin)) == (other.price == real.price)
  claim other.has(real.detail(:cousin)) == (other.wrapping == real.wrapping)
}
