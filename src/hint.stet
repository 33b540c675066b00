// Advice for a player who is stuck. It's given the player's detail, and never the gift.
import ./gifts { Detail }
import ./logic { Remark, would_know }
import ./talk { Talk, choose_remark, useful_remarks }

pub type Hint = name_it | guess | listen | say(Remark)

pub fn suggest(talk: Talk, detail: Detail) -> Hint {
  claim (result is :name_it) == would_know(talk.clues.possible, detail)
  claim if result is not :name_it {
    (result is :guess) == (talk.turns_left == 0)
      and (result is :say(_)) == (talk.turns_left > 0 and talk.speaker is :player)
  }

  claim if result is :say(remark) {
    useful_remarks(talk.party, talk.clues, :player, detail).has(remark)
  }

  if talk.clues.knows(detail) { return :name_it }
  if talk.is_over() { return :guess }
  if talk.speaker is not :player { return :listen }
  :say(choose_remark(talk.party, talk.clues, :player, detail))
}
