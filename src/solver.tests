const kite = Gift { item: :kite, color: :red, price: :five }
const mug = Gift { item: :mug, color: :red, price: :ten, wrapping: :trees }
const hat = Gift { item: :hat, color: :blue, price: :ten }
const vase = Gift { item: :vase, color: :blue, price: :five }

test "a gift that takes a turn to learn can't be solved in none" {
  // The only useful opening is "I don't know", which drops the lamp. Then only $5 gives it away.
  shelf = [
    kite,
    mug,
    hat,
    Gift { item: :drum, color: :blue, price: :fifteen },
    Gift { item: :lamp, color: :green, price: :twenty },
  ]
  gift = each(kite, mug)
  expect not is_solvable(Talk.new(:twins, shelf, 0), gift, :careful)
  expect is_solvable(Talk.new(:twins, shelf, 1), gift, :careful)
}

test "a shelf on which every gift looks alike takes a cousin to solve" {
  shelf = [kite, mug, hat, vase]
  expect not is_solvable(Talk.new(:twins, shelf, 4), kite, :careful)
  expect not is_solvable(Talk.new(:twins, shelf, 4), mug, :careful)

  wrapped = [kite, mug, Gift { ..hat, wrapping: :checks }, vase]
  expect is_solvable(Talk.new(:with_cousin, wrapped, 1), kite, :careful)
}

test "a shelf isn't solvable if a useful remark tells the twin everything, and you nothing" {
  expect not is_solvable(Talk.new(:twins, [kite, mug, hat], 4), kite, :careful)
}
