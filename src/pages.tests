import ./gifts { Gift }
import ./listener { exposed, listen }
import ./logic { Line }
import ./samples { names }

test "the second page's example is right" {
  shelf = [
    Gift { item: :kite, color: :red, price: :five, wrapping: :dots },
    Gift { item: :mug, color: :red, price: :ten, wrapping: :trees },
    Gift { item: :hat, color: :blue, price: :five, wrapping: :trees },
    Gift { item: :vase, color: :green, price: :five, wrapping: :dots },
    Gift { item: :drum, color: :green, price: :ten, wrapping: :dots },
  ]
  expect shelf.all(gift => surprise_example.contains("{gift.wrapping.symbol} {gift.item.name}"))

  unsafe = [Line { speaker: :player, remark: :dont_know }]
  expect names(listen(shelf, unsafe)) == "kite mug vase drum"
  expect names(exposed(shelf, unsafe, shelf[0])) == "mug"

  safe = [Line { speaker: :player, remark: :doesnt_know(:twin) }]
  expect listen(shelf, safe) == shelf and exposed(shelf, safe, shelf[0]).is_empty()
}
