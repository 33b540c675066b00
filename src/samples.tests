// Shelves that several tests share.
import ./gifts { Gift, Item }

// After the puzzle "Cheryl's birthday", with a color for each month and a price for each day.
//
//           $5      $10     $15    $20    $25
//   red             apron   atlas         banjo
//   yellow                         candle
//   green   drum            easel
//   blue    flute   globe          hat
pub fn cheryl() -> List<Gift> {
  [
    Gift { item: :apron, color: :red, price: :ten },
    Gift { item: :atlas, color: :red, price: :fifteen },
    Gift { item: :banjo, color: :red, price: :twenty_five },
    Gift { item: :candle, color: :yellow, price: :twenty },
    Gift { item: :drum, color: :green, price: :five },
    Gift { item: :easel, color: :green, price: :fifteen },
    Gift { item: :flute, color: :blue, price: :five },
    Gift { item: :globe, color: :blue, price: :ten },
    Gift { item: :hat, color: :blue, price: :twenty },
  ]
}

pub fn find(shelf: [Gift], item: Item) -> Gift {
  shelf.first_where(gift => gift.item == item) else panic("it isn't on the shelf")
}

pub fn names(shelf: [Gift]) -> Text { shelf.map(gift => gift.item.name).join(" ") }
