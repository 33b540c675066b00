// Shelves that several tests share.
import ./gifts { Gift, Item }

// After the puzzle "Cheryl's birthday", with a color for each month and a price for each day.
//
//           $5      $10     $15    $20    $25
//   red             apron   atlas         banjo
//   yellow                         candle
//   green   drum            easel
//   blue    flute   globe          hat
pub fn cheryl() -> List<Gift> {
  [
    Gift { item: :apron, color: :red, price: :ten },
    Gift { item: :atlas, color: :red, price: :fifteen },
    Gift { item: :banjo, color: :red, price: :twenty_five },
    Gift { item: :candle, color: :yellow, price: :twenty },
    Gift { item: :drum, color: :green, price: :five },
    Gift { item: :easel, color: :green, price: :fifteen },
    Gift { item: :flute, color: :blue, price: :five },
    Gift { item: :globe, color: :blue, price: :ten },
    Gift { item: :hat, color: :blue, price: :twenty },
  ]
}

// Each person has one detail that gives a gift away, so any remark of theirs splits this shelf.
pub fn wrapped() -> List<Gift> {
  [
    Gift { item: :kite, color: :red, price: :five, wrapping: :dots },
    Gift { item: :mug, color: :red, price: :ten, wrapping: :trees },
    Gift { item: :drum, color: :red, price: :fifteen, wrapping: :dots },
    Gift { item: :lamp, color: :green, price: :five, wrapping: :trees },
    Gift { item: :vase, color: :blue, price: :five, wrapping: :dots },
    Gift { item: :hat, color: :blue, price: :ten, wrapping: :hearts },
  ]
}

pub fn find(shelf: [Gift], item: Item) -> Gift {
  shelf.first_where(gift => gift.item == item) else panic("it isn't on the shelf")
}

pub fn names(shelf: [Gift]) -> Text { shelf.map(gift => gift.item.name).join(" ") }
