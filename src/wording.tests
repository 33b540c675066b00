import ./english
import ./logic { Clues }
import ./samples { cheryl, wrapped }

fn sentences(party: Party, speaker: Person) -> List<Text> {
  party.remarks(speaker).map(remark => sentence(party, Line { speaker, remark }))
}

test "twins call each other 'you'" {
  expect sentences(:twins, each(Person.player, Person.twin)) == [
    "I don't know.",
    "I know.",
    "I knew you didn't know.",
    "I thought you might know.",
    "I'm sure you don't know.",
    "I think you might know.",
  ]
}

test "with a cousin, only the player is 'you'" {
  expect sentences(:with_cousin, :player)[2] == "I knew Cousin didn't know."
  expect sentences(:with_cousin, :twin)[2] == "I knew you didn't know."
  expect sentences(:with_cousin, :cousin)[2] == "I knew Twin didn't know."
  expect sentences(:with_cousin, :cousin)[6] == "I'm sure Twin doesn't know."
}

test "every sentence means the remark that it stands for" {
  party = each(Party.all)
  speaker = each(party.people())
  remark = each(party.remarks(speaker))
  expect english.meaning(party.people(), speaker, sentence(party, Line { speaker, remark }))
    == remark
}

test "a hint's remark is worded for the player to say" {
  party = each(Party.all)
  remark = each(party.remarks(:player))
  text = hint_text(party, :say(remark))
  expect english.meaning(party.people(), :player, text.trim_prefix("Try saying: ")) == remark
}

test "doing what a reason says rules out the same gifts as its line does" {
  speaker = each(Person.all)
  line = Line { speaker, remark: each(Party.with_cousin.remarks(speaker)) }
  var clues = Clues { possible: wrapped() }
  if not clues.makes_sense(line.remark) {
    clues =
      clues.after(Line { speaker: Party.with_cousin.speaker_before(speaker), remark: :dont_know })
  }

  lost = wrapped().filter(gift => not clues.possible.has(gift))
  left = clues.after(line).possible
  expect 0 < left.size < clues.possible.size
  expect english.follow_reason(reason(line), clues.possible, lost) == left
}

expect reason(Line { speaker: :twin, remark: :doesnt_know(:cousin) })
  == "Out goes each price that had the only gift left of some wrapping."

expect belief(cheryl()[..1]) == "it's the apron!"
expect belief(cheryl()[..3]) == "apron, atlas or banjo"
expect detail(:price(:ten)) == "$10"
expect hint_text(:surprise, :risk(:dont_know)) == "Nothing is safe now. Try saying: I don't know."
