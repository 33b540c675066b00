// Shelves that several tests share.
import ./gifts { Gift, Item }

// After the puzzle "Cheryl's birthday", with a color for each month and a price for each day.
//
//           $5      $10     $15    $20    $25
//   red             apron   atlas         banjo
//   yellow                         candle
//   green   drum            easel
//   blue    flute   globe          hat
pub fn cheryl() -> List<Gift> {
  [
    Gift { item: :apron, color: :red, price: :ten },
    Gift { item: :atlas, color: :red, price: :fifteen },
    Gift { item: :banjo, color: :red, price: :twenty_five },
    Gift { item: :candle, color: :yellow, price: :twenty },
    Gift { item: :drum, color: :green, price: :five },
    Gift { item: :easel, color: :green, price: :fifteen },
    Gift { item: :flute, color: :blue, price: :five },
    Gift { item: :globe, color: :blue, price: :ten },
    Gift { item: :hat, color: :blue, price: :twenty },
  ]
}

// Each person has one detail that gives a gift away, so any remark of theirs splits this shelf.
pub fn wrapped() -> List<Gift> {
  [
    Gift { item: :kite, color: :red, price: :five, wrapping: :dots },
    Gift { item: :mug, color: :red, price: :ten, wrapping: :trees },
    Gift { item: :drum, color: :red, price: :fifteen, wrapping: :dots },
    Gift { item: :lamp, color: :green, price: :five, wrapping: :trees },
    Gift { item: :vase, color: :blue, price: :five, wrapping: :dots },
    Gift { item: :hat, color: :blue, price: :ten, wrapping: :hearts },
  ]
}

// Round 7 could deal this shelf to a player who knows that it's red.
//
//           $5        $10      $15       $20
//   red     ● apron            ▲ banjo
//   yellow  ■ clock   ■ drum   ■ flute   ♥ globe
//   green   ▲ kite    ♥ lamp   ♥ mug
//   blue    ● robot
pub fn for_cousin() -> List<Gift> {
  [
    Gift { item: :apron, color: :red, price: :five, wrapping: :dots },
    Gift { item: :banjo, color: :red, price: :fifteen, wrapping: :trees },
    Gift { item: :clock, color: :yellow, price: :five, wrapping: :checks },
    Gift { item: :drum, color: :yellow, price: :ten, wrapping: :checks },
    Gift { item: :flute, color: :yellow, price: :fifteen, wrapping: :checks },
    Gift { item: :globe, color: :yellow, price: :twenty, wrapping: :hearts },
    Gift { item: :kite, color: :green, price: :five, wrapping: :trees },
    Gift { item: :lamp, color: :green, price: :ten, wrapping: :hearts },
    Gift { item: :mug, color: :green, price: :fifteen, wrapping: :hearts },
    Gift { item: :robot, color: :blue, price: :five, wrapping: :dots },
  ]
}

pub fn find(shelf: [Gift], item: Item) -> Gift {
  shelf.first_where(gift => gift.item == item) else panic("it isn't on the shelf")
}

pub fn names(shelf: [Gift]) -> Text { shelf.map(gift => gift.item.name).join(" ") }
