import ./gifts { Item }
import ./samples { cheryl, find, for_cousin, names }

fn start(item: Item, turns: Size = 2) -> Round {
  Round.new(Talk.new(:twins, cheryl(), turns), find(cheryl(), item))
}

test "the right name is luck until the remarks have settled it" {
  var round = start(:easel)
  easel = find(cheryl(), :easel)
  expect round.name_gift(easel).verdict == :lucky
  round.say(:doesnt_know(:twin))
  round.hear_reply()
  expect round.history[1].line == Line { speaker: :twin, remark: :know }
  expect round.name_gift(easel).verdict == :deduced
  drum = find(cheryl(), :drum)
  expect round.name_gift(drum) == Outcome { verdict: :wrong, named: drum, gift: easel }
}

test "the player can't lie, interrupt, or speak after the last turn" {
  var round = start(:easel, turns: 1)
  expect round.say(:know) fails :untrue
  round.say(:dont_know)
  expect round.say(:dont_know) fails :out_of_turn
  round.hear_reply()
  expect round.say(:dont_know) fails :out_of_turn
  expect not round.is_computers_turn()
}

test "the clues after each line can be looked up" {
  var round = start(:easel)
  round.say(:doesnt_know(:twin))
  round.hear_reply()
  expect round.clues_after(0).possible == cheryl()
  expect names(round.clues_after(1).possible) == "candle drum easel flute globe hat"
  expect names(round.clues_after(2).possible) == "easel globe"
}

// The player says "I don't know" on each of these turns.
fn after_admissions(party: Party, item: Item, turns: Size) -> Round {
  var round = Round.new(Talk.new(party, for_cousin(), turns), find(for_cousin(), item))
  while not round.talk.is_over() {
    if round.is_players_turn() { round.say(:dont_know) } else { round.hear_reply() }
  }

  round
}

test "a surprise is spoiled from the first line after which the cousin knew" {
  (apron, banjo) = (find(for_cousin(), :apron), find(for_cousin(), :banjo))
  expect after_admissions(:surprise, :apron, 1).name_gift(apron).verdict == :spoiled(1)
  expect after_admissions(:surprise, :banjo, 2).name_gift(banjo).verdict == :spoiled(4)
  expect after_admissions(:surprise, :apron, 1).name_gift(banjo).verdict == :wrong
  expect after_admissions(:with_cousin, :apron, 1).name_gift(apron).verdict == :deduced
}
