// Finds the points where making the best remark from then on would get the round called lost.
//
// The best remark counts every gift that's left, even one that would have drawn other replies. So
// on a rare shelf it gives up the real gift to keep two of those. That's a trap, and a hint avoids
// it by keeping to the usual remark, which is sure to win.
import ./gifts { Gift }
import ./ranking { best_remark }
import ./round { Round }
import ./solver { countdown, is_hopeless }
import ./talk { Talk, choose_remark }

// If this is the real gift, a player who makes the best remark until they know it will be told that
// the round is lost.
pub spec fn will_be_called_lost(talk: Talk, gift: Gift) -> Bool {
  decreases countdown(talk)

  if talk.is_over() { return false }
  detail = gift.detail(talk.speaker)
  if talk.speaker is not :player {
    return will_be_called_lost(talk.after(talk.usual_remark(detail)), gift)
  }

  if is_hopeless(talk, detail) { return true }
  not talk.clues.knows(detail) and will_be_called_lost(talk.after(best_remark(talk, detail)), gift)
}

fn leads_to_loss(talk: Talk, gift: Gift) -> Bool {
  claim result == will_be_called_lost(talk, gift)

  if talk.is_over() { return false }
  detail = gift.detail(talk.speaker)
  if talk.speaker is not :player {
    return leads_to_loss(talk.after(talk.usual_remark(detail)), gift)
  }

  if is_hopeless(talk, detail) { return true }
  not talk.clues.knows(detail) and leads_to_loss(talk.after(best_remark(talk, detail)), gift)
}

// Everybody has made the usual remark for this gift, on every turn so far.
pub fn went_as_usual(round: Round, gift: Gift) -> Bool {
  round.history.all(spoken => {
    speaker = spoken.line.speaker
    spoken.line.remark
      == choose_remark(round.talk.party, spoken.before, speaker, gift.detail(speaker))
  })
}

// This looks at every gift that would have led to the same talk, so it can't tell which is real.
pub fn is_trap(round: Round) -> Bool {
  round.talk.clues.candidates(round.player_detail())
    .any(gift => went_as_usual(round, gift) and leads_to_loss(round.talk, gift))
}
