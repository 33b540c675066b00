import ./samples { cheryl, for_cousin }

test "the cousin speaks after the twin, and can be talked about" {
  expect Party.twins.speaker_after(:twin) == :player
  expect Party.with_cousin.speaker_after(:twin) == :cousin
  expect not Party.twins.remarks(:player).has(:doesnt_know(:cousin))
  expect Party.with_cousin.remarks(:player).has(:doesnt_know(:cousin))
  expect not Party.with_cousin.remarks(:twin).has(:doesnt_know(:twin))
}

test "the twin says whether its price gives the gift away" {
  clues = Clues { possible: cheryl() }
  expect choose_remark(:twins, clues, :twin, :price(:twenty_five)) == :know
  expect choose_remark(:twins, clues, :twin, :price(:five)) == :dont_know
}

test "the twin answers an admission if that tells you something" {
  clues = Clues { possible: cheryl() }.after(Line { speaker: :player, remark: :dont_know })
  expect choose_remark(:twins, clues, :twin, :price(:five)) == :knew_you_didnt
}

test "a remark that rules out nothing is useful only if there's no better one" {
  clues = Clues { possible: cheryl() }.after(Line { speaker: :player, remark: :dont_know })
  expect useful_remarks(:twins, Clues { possible: clues.possible }, :player, :color(:green))
    == [:doesnt_know(:twin)]

  settled = Clues { possible: cheryl().filter(gift => gift.item is :drum) }
  expect useful_remarks(:twins, settled, :player, :color(:green)) == [:know, :might_know(:twin)]
}

fn surprise_after(remarks: [Remark]) -> Clues {
  var talk = Talk.new(:surprise, for_cousin(), 3)
  for remark in remarks { talk = talk.after(remark) }
  talk.clues
}

test "at a surprise, the twin would rather rule nothing out than be unsafe" {
  clues = surprise_after([:doesnt_know(:twin), :dont_know, :knew_you_didnt, :doesnt_know(:cousin)])
  expect choose_remark(:with_cousin, clues, :twin, :price(:five)) == :dont_know
  expect choose_remark(:surprise, clues, :twin, :price(:five)) == :doesnt_know(:cousin)
}

test "a twin with no safe remark chooses as it would at any party" {
  clues = surprise_after([:dont_know])
  expect discreet_remarks(:surprise, clues, :twin, :price(:five)).is_empty()
  expect choose_remark(:surprise, clues, :twin, :price(:five)) == :dont_know
}

test "the cousin isn't in on the surprise" {
  clues =
    surprise_after([each(Party.surprise.remarks(:player)), each(Party.surprise.remarks(:twin))])
  for gift in clues.possible {
    detail = gift.detail(:cousin)
    expect choose_remark(:surprise, clues, :cousin, detail)
      == choose_remark(:with_cousin, clues, :cousin, detail)
  }
}
