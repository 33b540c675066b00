// Advice for a player who is stuck. It goes by their detail and the talk, and can't see the gift.
import ./gifts { Detail }
import ./logic { Line, Remark, is_truthful, would_know }
import ./round { Round }
import ./solver { Play, can_be_won, has_way_to_win }
import ./talk { Talk, has_safe_remark, rules_something_out, true_remarks }
import ./trap { is_trap }

// A remark is a risk if it's made at a surprise, and nothing is safe.
pub type Hint = name_it | guess | give_up | say(Remark) | risk(Remark)

// Counts the gifts of the player's color that have a way to win after this remark of theirs.
fn winnable_after(talk: Talk, detail: Detail, remark: Remark) -> Int {
  require not talk.is_over()
  claim result
    == talk.clues.possible.count(gift => gift.has(detail) and can_be_won(talk.after(remark), gift))

  heard = talk.after(remark)
  talk.clues.possible.count(gift => gift.has(detail) and has_way_to_win(heard, gift))
}

// No true remark leaves more gifts of the player's color winnable than this one does.
spec fn wins_most(talk: Talk, detail: Detail, remark: Remark) -> Bool {
  not talk.is_over() and every other in true_remarks(talk.party, talk.clues, :player, detail) {
    winnable_after(talk, detail, other) <= winnable_after(talk, detail, remark)
  }
}

// Of remarks that are equally good, this takes the first in the menu.
pub fn best_remark(talk: Talk, detail: Detail) -> Remark {
  require not talk.is_over() and talk.speaker is :player
  claim talk.party.allows(:player, result) and is_truthful(talk.clues, result, detail)
  claim wins_most(talk, detail, result)
  claim result == talk.usual_remark(detail)
    or not wins_most(talk, detail, talk.usual_remark(detail))

  usual = talk.usual_remark(detail)
  true_remarks(talk.party, talk.clues, :player, detail).max_by(remark => {
    line = Line { speaker: :player, remark }
    is_safe = talk.party is :surprise and talk.clues.exposed_by(line, detail).is_empty()
    is_informative = rules_something_out(talk.clues, line)
    (winnable_after(talk, detail, remark), remark == usual, is_safe, is_informative)
  }) else panic("something is always true")
}

pub fn suggest(round: Round) -> Hint {
  require not round.is_computers_turn()
  claim (result is :name_it) == would_know(round.talk.clues.possible, round.player_detail())
  claim if result is not :name_it { (result is :guess) == (round.talk.turns_left == 0) }
  claim if result is :give_up | :say(_) | :risk(_) { (result is :give_up) == round.is_called_lost }

  claim if result is :say(remark) | :risk(remark) {
    (talk, detail) = (round.talk, round.player_detail())
    usual = talk.usual_remark(detail)
    true_remarks(talk.party, talk.clues, :player, detail).has(remark)
      and if is_trap(round) or wins_most(talk, detail, usual) {
        remark == usual
      } else {
        wins_most(talk, detail, remark)
      }
  }

  claim if result is :say(_) | :risk(_) {
    (result is :risk(_))
      == (round.talk.party is :surprise
        and not has_safe_remark(:surprise, round.talk.clues, :player, round.player_detail()))
  }

  (talk, detail) = (round.talk, round.player_detail())
  if talk.clues.knows(detail) { return :name_it }
  if talk.is_over() { return :guess }
  if round.is_called_lost { return :give_up }
  remark = if is_trap(round) { talk.usual_remark(detail) } else { best_remark(talk, detail) }
  if Play.careful.remarks(talk, detail).is_empty() { :risk(remark) } else { :say(remark) }
}
