import ./samples { cheryl }

fn sentences(party: Party, speaker: Person) -> List<Text> {
  party.remarks(speaker).map(remark => sentence(party, Line { speaker, remark }))
}

test "twins call each other 'you'" {
  expect sentences(:twins, each(Person.player, Person.twin)) == [
    "I don't know.",
    "I know.",
    "I knew you didn't know.",
    "I thought you might know.",
    "I'm sure you don't know.",
    "I think you might know.",
  ]
}

test "with a cousin, only the player is 'you'" {
  expect sentences(:with_cousin, :player)[2] == "I knew Cousin didn't know."
  expect sentences(:with_cousin, :twin)[2] == "I knew you didn't know."
  expect sentences(:with_cousin, :cousin)[2] == "I knew Twin didn't know."
  expect sentences(:with_cousin, :cousin)[6] == "I'm sure Twin doesn't know."
}

expect reason(Line { speaker: :twin, remark: :doesnt_know(:cousin) })
  == "Out goes each price that had the only gift left of some wrapping."

expect belief(cheryl()[..1]) == "it's the apron!"
expect belief(cheryl()[..3]) == "apron, atlas or banjo"
expect detail(:price(:ten)) == "$10"
