// Advice for a player who is stuck. It's given the player's detail, and never the gift.
import ./gifts { Detail }
import ./logic { Remark, would_know }
import ./solver { Play, can_be_won }
import ./talk { Talk, choose_remark, has_safe_remark, true_remarks, useful_remarks }

// A remark is a risk if it's made at a surprise, and nothing is safe.
pub type Hint = name_it | guess | listen | say(Remark) | risk(Remark)

// Counts the gifts of the player's color that have a way to win after this remark of theirs.
spec fn winnable_after(talk: Talk, detail: Detail, remark: Remark) -> Int {
  require not talk.is_over()

  talk.clues.possible.count(gift => gift.has(detail) and can_be_won(talk.after(remark), gift))
}

// No true remark leaves more gifts of the player's color winnable than this one does.
spec fn wins_most(talk: Talk, detail: Detail, remark: Remark) -> Bool {
  not talk.is_over() and every other in true_remarks(talk.party, talk.clues, :player, detail) {
    winnable_after(talk, detail, other) <= winnable_after(talk, detail, remark)
  }
}

pub fn suggest(talk: Talk, detail: Detail) -> Hint {
  claim (result is :name_it) == would_know(talk.clues.possible, detail)
  claim if result is not :name_it {
    (result is :guess) == (talk.turns_left == 0)
      and (result is :say(_) | :risk(_)) == (talk.turns_left > 0 and talk.speaker is :player)
  }

  claim if result is :say(remark) | :risk(remark) { wins_most(talk, detail, remark) }
  claim if result is :say(remark) { Play.careful.remarks(talk, detail).has(remark) }
  claim if result is :risk(remark) {
    talk.party is :surprise
      and not has_safe_remark(talk.party, talk.clues, :player, detail)
      and useful_remarks(talk.party, talk.clues, :player, detail).has(remark)
  }

  if talk.clues.knows(detail) { return :name_it }
  if talk.is_over() { return :guess }
  if talk.speaker is not :player { return :listen }
  remark = choose_remark(talk.party, talk.clues, :player, detail)
  if Play.careful.remarks(talk, detail).is_empty() { :risk(remark) } else { :say(remark) }
}
