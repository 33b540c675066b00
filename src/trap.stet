// Following the hints never gets a round called lost.
//
// The best remark counts every gift that's left, even one that would have drawn other replies. So
// on a rare shelf it gives up the real gift to keep two of those. That's a trap, and a hint avoids
// it by keeping to the usual remark, which is sure to win.
import ./gifts { Gift }
import ./hint { best_remark, suggest }
import ./logic { Remark }
import ./round { Round, on_track_is_not_lost }
import ./solver { countdown, is_hopeless, sure_win_is_a_way }
import ./talk { Talk, choose_remark }

// If this is the real gift, a player who makes the best remark until they know it will be told that
// the round is lost.
spec fn will_be_called_lost(talk: Talk, gift: Gift) -> Bool {
  decreases countdown(talk)

  if talk.is_over() { return false }
  detail = gift.detail(talk.speaker)
  if talk.speaker is not :player {
    return will_be_called_lost(talk.after(talk.usual_remark(detail)), gift)
  }

  if is_hopeless(talk, detail) { return true }
  not talk.clues.knows(detail) and will_be_called_lost(talk.after(best_remark(talk, detail)), gift)
}

fn leads_to_loss(talk: Talk, gift: Gift) -> Bool {
  claim result == will_be_called_lost(talk, gift)

  if talk.is_over() { return false }
  detail = gift.detail(talk.speaker)
  if talk.speaker is not :player {
    return leads_to_loss(talk.after(talk.usual_remark(detail)), gift)
  }

  if is_hopeless(talk, detail) { return true }
  not talk.clues.knows(detail) and leads_to_loss(talk.after(best_remark(talk, detail)), gift)
}

// Everybody has made the usual remark for this gift, on every turn so far.
fn went_as_usual(round: Round, gift: Gift) -> Bool {
  round.history.all(spoken => {
    speaker = spoken.line.speaker
    spoken.line.remark
      == choose_remark(round.talk.party, spoken.before, speaker, gift.detail(speaker))
  })
}

// This looks at every gift that would have led to the same talk, so it can't tell which is real.
pub fn is_trap(round: Round) -> Bool {
  round.talk.clues.candidates(round.player_detail())
    .any(gift => went_as_usual(round, gift) and leads_to_loss(round.talk, gift))
}

spec fn has_left_usual_play(round: Round) -> Bool {
  any spoken in round.history {
    spoken.line.speaker is :player
      and spoken.line.remark
        != choose_remark(round.talk.party, spoken.before, :player, round.player_detail())
  }
}

// This holds at the deal, and after each reply and each remark that a hint suggests. The player
// either is still playing carefully, or left careful play at a point where there was no trap.
pub spec fn is_on_course(round: Round) -> Bool {
  gift = round.real_gift()
  not round.is_called_lost
    and if went_as_usual(round, gift) {
      round.is_on_track(:careful) and not (round.talk.speaker is :twin and round.must_be_named())
    } else {
      has_left_usual_play(round) and not will_be_called_lost(round.talk, gift)
    }
}

// The dealer claims both of these.
pub proof fn starts_on_course(round: Round) {
  require round.history.is_empty() and round.is_on_track(:careful)
  claim is_on_course(round)

  on_track_is_not_lost(round, :careful)
}

pub fn hint_stays_on_course(round: Round, remark: Remark) -> ProofOnly<Bool> {
  proved require is_on_course(round) and not round.is_computers_turn()
  proved require suggest(round) == :say(remark) or suggest(round) == :risk(remark)
  claim result

  var next = copy round
  next.say(remark) catch _ { return proof_only(false) }
  prove next.talk == round.talk.after(remark) and next.real_gift() == round.real_gift()
  prove went_as_usual(next, round.real_gift())
    == (went_as_usual(round, round.real_gift())
      and remark == round.talk.usual_remark(round.player_detail()))
  prove if is_trap(round) { went_as_usual(round, round.real_gift()) }
  prove if went_as_usual(next, round.real_gift()) { next.is_on_track(:careful) }
  prove round.talk.clues.candidates(round.player_detail()).has(round.real_gift())
  prove if not is_trap(round) { not will_be_called_lost(round.talk, round.real_gift()) }
  prove if not is_trap(round) { not will_be_called_lost(next.talk, round.real_gift()) }
  proof_only(is_on_course(next))
}

pub fn reply_stays_on_course(round: Round) -> ProofOnly<Bool> {
  proved require is_on_course(round) and round.is_computers_turn()
  claim result

  var next = copy round
  next.hear_reply()
  prove went_as_usual(next, round.real_gift()) == went_as_usual(round, round.real_gift())
  prove if not will_be_called_lost(round.talk, round.real_gift()) {
    not will_be_called_lost(next.talk, round.real_gift()) and not next.is_called_lost
  }

  proof sure_win_is_a_way(next.talk, round.real_gift(), :careful)
  proof_only(is_on_course(next))
}
