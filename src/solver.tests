import ./samples { find, for_cousin }

const kite = Gift { item: :kite, color: :red, price: :five }
const mug = Gift { item: :mug, color: :red, price: :ten, wrapping: :trees }
const hat = Gift { item: :hat, color: :blue, price: :ten }
const vase = Gift { item: :vase, color: :blue, price: :five }

test "a gift that takes a turn to learn can't be solved in none" {
  // The only useful opening is "I don't know", which drops the lamp. Then only $5 gives it away.
  shelf = [
    kite,
    mug,
    hat,
    Gift { item: :drum, color: :blue, price: :fifteen },
    Gift { item: :lamp, color: :green, price: :twenty },
  ]
  gift = each(kite, mug)
  expect not is_solvable(Talk.new(:twins, shelf, 0), gift, :careful)
  expect is_solvable(Talk.new(:twins, shelf, 1), gift, :careful)
}

test "a shelf on which every gift looks alike takes a cousin to solve" {
  shelf = [kite, mug, hat, vase]
  expect not is_solvable(Talk.new(:twins, shelf, 4), kite, :careful)
  expect not is_solvable(Talk.new(:twins, shelf, 4), mug, :careful)

  wrapped = [kite, mug, Gift { ..hat, wrapping: :checks }, vase]
  expect is_solvable(Talk.new(:with_cousin, wrapped, 1), kite, :careful)
}

test "a shelf isn't solvable if a useful remark tells the twin everything, and you nothing" {
  expect not is_solvable(Talk.new(:twins, [kite, mug, hat], 4), kite, :careful)
}

test "a surprise that careful play wins can be lost by heedless or passive play" {
  opening = Talk.new(:surprise, for_cousin(), 3)
  gift = find(for_cousin(), each(gifts.Item.apron, gifts.Item.banjo))
  expect is_solvable(opening, gift, :careful)
  expect not is_solvable(opening, gift, :heedless) and not is_solvable(opening, gift, :passive)
  expect is_solvable(Talk { ..opening, party: :with_cousin }, gift, :passive)
}

test "careful play doesn't win a surprise if it has no safe remark, though luck might" {
  // The cousin would know the mug already. If it's the kite, the twin says so at once.
  shelf = [kite, mug, hat, Gift { item: :drum, color: :blue, price: :fifteen }]
  opening = Talk.new(:surprise, shelf, 3)
  expect Play.careful.remarks(opening, :color(:red)).is_empty()
  expect is_solvable(opening, kite, :passive) and not is_solvable(opening, kite, :careful)
}

test "a talk is hopeless only if no gift of your color has a way to win" {
  // Careful play loses this surprise, and the cousin knows the mug. But the kite can be won.
  shelf = [kite, mug, hat, Gift { item: :drum, color: :blue, price: :fifteen }]
  opening = Talk.new(:surprise, shelf, 3)
  expect has_way_to_win(opening, kite) and not has_way_to_win(opening, mug)
  expect not is_hopeless(opening, :color(:red))
  expect is_hopeless(Talk { ..opening, turns_left: 0 }, :color(:red))
  expect is_hopeless(Talk.new(:twins, [kite, mug, hat, vase], 4), :color(:red))
}

test "naming the gift straight away is a way to win, unless the surprise is spoiled" {
  turns = each(0, 2)
  expect not is_hopeless(Talk.new(:with_cousin, [mug, hat], turns), :color(:red))
  expect not is_hopeless(Talk.new(:surprise, [kite, hat], turns), :color(:red))
  expect is_hopeless(Talk.new(:surprise, [mug, hat], turns), :color(:red))
}
