import ./samples { cheryl }

test "the cousin speaks after the twin, and can be talked about" {
  expect Party.twins.speaker_after(:twin) == :player
  expect Party.with_cousin.speaker_after(:twin) == :cousin
  expect not Party.twins.remarks(:player).has(:doesnt_know(:cousin))
  expect Party.with_cousin.remarks(:player).has(:doesnt_know(:cousin))
  expect not Party.with_cousin.remarks(:twin).has(:doesnt_know(:twin))
}

test "the twin says whether its price gives the gift away" {
  clues = Clues { possible: cheryl() }
  expect choose_remark(:twins, clues, :twin, :price(:twenty_five)) == :know
  expect choose_remark(:twins, clues, :twin, :price(:five)) == :dont_know
}

test "the twin answers an admission if that tells you something" {
  clues = Clues { possible: cheryl() }.after(Line { speaker: :player, remark: :dont_know })
  expect choose_remark(:twins, clues, :twin, :price(:five)) == :knew_you_didnt
}

test "a remark that rules out nothing is useful only if there's no better one" {
  clues = Clues { possible: cheryl() }.after(Line { speaker: :player, remark: :dont_know })
  expect useful_remarks(:twins, Clues { possible: clues.possible }, :player, :color(:green))
    == [:doesnt_know(:twin)]

  settled = Clues { possible: cheryl().filter(gift => gift.item is :drum) }
  expect useful_remarks(:twins, settled, :player, :color(:green)) == [:know, :might_know(:twin)]
}
