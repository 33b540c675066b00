// Chooses a hint for a player who is stuck. It goes by their detail and the talk, and can't see the
// gift. Its remark is the best one, from ranking.stet, except at a trap, from trap.stet.
import ./logic { Remark, would_know }
import ./ranking { best_remark, wins_most }
import ./round { Round, on_track_is_not_lost }
import ./solver { sure_win_is_a_way, will_be_won }
import ./talk { choose_remark, has_safe_remark, safe_remarks, true_remarks }
import ./trap { is_trap, went_as_usual, will_be_called_lost }

// A remark is a risk if it's made at a surprise, and nothing is safe.
pub type Hint = name_it | guess | give_up | say(Remark) | risk(Remark)

pub fn suggest(round: Round) -> Hint {
  require not round.is_computers_turn()
  claim (result is :name_it) == would_know(round.talk.clues.possible, round.player_detail())
  claim if result is not :name_it { (result is :guess) == (round.talk.turns_left == 0) }
  claim if result is :give_up | :say(_) | :risk(_) { (result is :give_up) == round.is_called_lost }

  claim if result is :say(remark) | :risk(remark) {
    (talk, detail) = (round.talk, round.player_detail())
    usual = talk.usual_remark(detail)
    true_remarks(talk.party, talk.clues, :player, detail).has(remark)
      and if is_trap(round) or wins_most(talk, detail, usual) {
        remark == usual
      } else {
        wins_most(talk, detail, remark)
      }
  }

  claim if result is :say(_) | :risk(_) {
    (result is :risk(_))
      == (round.talk.party is :surprise
        and not has_safe_remark(:surprise, round.talk.clues, :player, round.player_detail()))
  }

  (talk, detail) = (round.talk, round.player_detail())
  if talk.clues.knows(detail) { return :name_it }
  if talk.is_over() { return :guess }
  if round.is_called_lost { return :give_up }
  remark = if is_trap(round) { talk.usual_remark(detail) } else { best_remark(talk, detail) }
  is_risk =
    talk.party is :surprise and safe_remarks(talk.party, talk.clues, :player, detail).is_empty()
  if is_risk { :risk(remark) } else { :say(remark) }
}

// The rest of this file proves that following the hints never gets a round called lost.

spec fn has_left_usual_play(round: Round) -> Bool {
  any spoken in round.history {
    spoken.line.speaker is :player
      and spoken.line.remark
        != choose_remark(round.talk.party, spoken.before, :player, round.player_detail())
  }
}

// This holds at the deal, and after each reply and each remark that a hint suggests. The player
// either is still playing carefully, or left careful play at a point where there was no trap.
pub spec fn is_on_course(round: Round) -> Bool {
  gift = round.real_gift()
  not round.is_called_lost
    and if went_as_usual(round, gift) {
      round.is_on_track(:careful) and not (round.talk.speaker is :twin and round.must_be_named())
    } else {
      has_left_usual_play(round) and not will_be_called_lost(round.talk, gift)
    }
}

// The dealer claims both of these.
pub proof fn starts_on_course(round: Round) {
  require round.history.is_empty()
  require every gift in round.shelf {
    if gift.has(round.player_detail()) { will_be_won(round.talk, gift, :careful) }
  }

  claim is_on_course(round)

  on_track_is_not_lost(round, :careful)
}

pub fn hint_stays_on_course(round: Round, remark: Remark) -> ProofOnly<Bool> {
  proved require is_on_course(round) and not round.is_computers_turn()
  proved require suggest(round) == :say(remark) or suggest(round) == :risk(remark)
  claim result

  var next = copy round
  next.say(remark) catch _ { return proof_only(false) }
  prove next.talk == round.talk.after(remark) and next.real_gift() == round.real_gift()
  prove went_as_usual(next, round.real_gift())
    == (went_as_usual(round, round.real_gift())
      and remark == round.talk.usual_remark(round.player_detail()))
  prove if is_trap(round) { went_as_usual(round, round.real_gift()) }
  prove if went_as_usual(next, round.real_gift()) { next.is_on_track(:careful) }
  prove round.talk.clues.candidates(round.player_detail()).has(round.real_gift())
  prove if not is_trap(round) { not will_be_called_lost(round.talk, round.real_gift()) }
  prove if not is_trap(round) { not will_be_called_lost(next.talk, round.real_gift()) }
  proof_only(is_on_course(next))
}

pub fn reply_stays_on_course(round: Round) -> ProofOnly<Bool> {
  proved require is_on_course(round) and round.is_computers_turn()
  claim result

  var next = copy round
  next.hear_reply()
  prove went_as_usual(next, round.real_gift()) == went_as_usual(round, round.real_gift())
  prove if not will_be_called_lost(round.talk, round.real_gift()) {
    not will_be_called_lost(next.talk, round.real_gift()) and not next.is_called_lost
  }

  proof sure_win_is_a_way(next.talk, round.real_gift(), :careful)
  proof_only(is_on_course(next))
}
