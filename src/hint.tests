import ./gifts { Item }
import ./samples { find, for_cousin }
import ./talk { Party }

fn start(party: Party, item: Item) -> Round {
  Round.new(Talk.new(party, for_cousin(), 3), find(for_cousin(), item))
}

test "at a surprise, a hint suggests a safe remark" {
  expect suggest(start(:with_cousin, :apron)) == :say(:dont_know)
  expect suggest(start(:surprise, :apron)) == :say(:doesnt_know(:twin))
}

test "a hint gives a lost round up, but only if a remark is due" {
  (item, expected) = each((Item.banjo, Hint.give_up), (Item.apron, Hint.name_it))
  var round = start(:surprise, item)
  round.say(:dont_know)
  round.hear_reply()
  expect suggest(round) == :listen
  round.hear_reply()
  expect suggest(round) == expected
}
