// Looks ahead through a conversation, to see whether the player is sure to learn the gift.
import ./gifts { Detail, Gift }
import ./logic { Remark, would_know }
import ./talk { Talk, choose_remark, true_remarks, useful_remarks }

// A careful player rules a gift out whenever they can, and a careless one says anything that's
// true.
pub type Play = careful | careless

// Lists the remarks that such a player might make now.
pub fn Play.remarks(self, talk: Talk, detail: Detail) -> List<Remark> {
  match self {
    :careful => useful_remarks(talk.party, talk.clues, :player, detail)
    :careless => true_remarks(talk.party, talk.clues, :player, detail)
  }
}

pub spec fn lines_left(talk: Talk) -> Int { 3 * talk.turns_left + 2 - Int(talk.speaker) }

// If this is the real gift, the player knows it by the time the turns run out, whichever remarks
// they choose in this kind of play.
pub spec fn will_be_learned(talk: Talk, gift: Gift, play: Play) -> Bool {
  decreases lines_left(talk)

  if would_know(talk.clues.possible, gift.detail(:player)) { return true }
  if talk.is_over() { return false }
  detail = gift.detail(talk.speaker)
  if talk.speaker is not :player {
    return will_be_learned(
      talk.after(choose_remark(talk.party, talk.clues, talk.speaker, detail)),
      gift,
      play,
    )
  }

  every remark in play.remarks(talk, detail) { will_be_learned(talk.after(remark), gift, play) }
}

pub fn is_solvable(talk: Talk, gift: Gift, play: Play) -> Bool {
  claim result == will_be_learned(talk, gift, play)

  if talk.clues.knows(gift.detail(:player)) { return true }
  if talk.is_over() { return false }
  detail = gift.detail(talk.speaker)
  if talk.speaker is not :player {
    return is_solvable(
      talk.after(choose_remark(talk.party, talk.clues, talk.speaker, detail)),
      gift,
      play,
    )
  }

  for remark in play.remarks(talk, detail) {
    if not is_solvable(talk.after(remark), gift, play) { return false }
  }

  true
}

// No remark makes the player forget the gift.
pub proof fn knowledge_lasts(talk: Talk, remark: Remark, gift: Gift) {
  require not talk.is_over()

  claim if would_know(talk.clues.possible, gift.detail(:player)) {
    every play: Play { will_be_learned(talk.after(remark), gift, play) }
  }
}

// A shelf that forgives careless play can be solved by careful play too.
pub proof fn care_does_no_harm(talk: Talk, gift: Gift) {
  decreases lines_left(talk)
  claim if will_be_learned(talk, gift, :careless) { will_be_learned(talk, gift, :careful) }

  if not talk.is_over() {
    prove every remark: Remark {
      if will_be_learned(talk.after(remark), gift, :careless) {
        will_be_learned(talk.after(remark), gift, :careful)
      }
    } by {
      care_does_no_harm(talk.after(remark), gift)
    }
  }
}
