import ./gifts { Item }
import ./samples { cheryl, find, names }

fn start(item: Item, turns: Size = 2) -> Round {
  Round.new(Talk.new(:twins, cheryl(), turns), find(cheryl(), item))
}

test "the right name is luck until the remarks have settled it" {
  var round = start(:easel)
  easel = find(cheryl(), :easel)
  expect round.name_gift(easel).verdict == :lucky
  round.say(:doesnt_know(:twin))
  round.hear_reply()
  expect round.history[1].line == Line { speaker: :twin, remark: :know }
  expect round.name_gift(easel).verdict == :deduced
  drum = find(cheryl(), :drum)
  expect round.name_gift(drum) == Reveal { verdict: :wrong, named: drum, gift: easel }
}

test "the player can't lie, interrupt, or speak after the last turn" {
  var round = start(:easel, turns: 1)
  expect round.say(:know) fails :untrue
  round.say(:dont_know)
  expect round.say(:dont_know) fails :out_of_turn
  round.hear_reply()
  expect round.say(:dont_know) fails :out_of_turn
  expect not round.is_computers_turn()
}

test "the clues after each line can be looked up" {
  var round = start(:easel)
  round.say(:doesnt_know(:twin))
  round.hear_reply()
  expect round.clues_after(0).possible == cheryl()
  expect names(round.clues_after(1).possible) == "candle drum easel flute globe hat"
  expect names(round.clues_after(2).possible) == "easel globe"
}
