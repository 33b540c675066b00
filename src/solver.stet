// Looks ahead through a conversation, to see whether the player is sure to learn the gift.
import ./gifts { Gift }
import ./logic { Remark, would_know }
import ./talk { Talk, choose_remark, useful_remarks }

pub spec fn lines_left(talk: Talk) -> Int { 3 * talk.turns_left + 2 - Int(talk.speaker) }

// If this is the real gift, the player knows it by the time the turns run out, whichever useful
// remarks they choose.
pub spec fn will_be_learned(talk: Talk, gift: Gift) -> Bool {
  decreases lines_left(talk)

  if would_know(talk.clues.possible, gift.detail(:player)) { return true }
  if talk.is_over() { return false }
  detail = gift.detail(talk.speaker)
  if talk.speaker is not :player {
    return will_be_learned(
      talk.after(choose_remark(talk.party, talk.clues, talk.speaker, detail)),
      gift,
    )
  }

  every remark in useful_remarks(talk.party, talk.clues, :player, detail) {
    will_be_learned(talk.after(remark), gift)
  }
}

pub fn is_solvable(talk: Talk, gift: Gift) -> Bool {
  claim result == will_be_learned(talk, gift)

  if talk.clues.knows(gift.detail(:player)) { return true }
  if talk.is_over() { return false }
  detail = gift.detail(talk.speaker)
  if talk.speaker is not :player {
    return is_solvable(
      talk.after(choose_remark(talk.party, talk.clues, talk.speaker, detail)),
      gift,
    )
  }

  for remark in useful_remarks(talk.party, talk.clues, :player, detail) {
    if not is_solvable(talk.after(remark), gift) { return false }
  }

  true
}

// No remark makes the player forget the gift.
pub proof fn knowledge_lasts(talk: Talk, remark: Remark, gift: Gift) {
  require not talk.is_over()

  claim if would_know(talk.clues.possible, gift.detail(:player)) {
    will_be_learned(talk.after(remark), gift)
  }
}
