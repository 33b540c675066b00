// Finds the player's best remark, which keeps the most gifts of their color winnable. It goes by
// their detail and the talk, and can't see the gift.
import ./gifts { Detail }
import ./logic { Line, Remark, is_truthful }
import ./solver { can_be_won, has_way_to_win }
import ./talk { Talk, rules_something_out, true_remarks }

// Counts the gifts of the player's color that have a way to win after this remark of theirs.
fn winnable_after(talk: Talk, detail: Detail, remark: Remark) -> Int {
  require not talk.is_over()
  claim result
    == talk.clues.possible.count(gift => gift.has(detail) and can_be_won(talk.after(remark), gift))

  heard = talk.after(remark)
  talk.clues.possible.count(gift => gift.has(detail) and has_way_to_win(heard, gift))
}

// No true remark leaves more gifts of the player's color winnable than this one does.
pub spec fn wins_most(talk: Talk, detail: Detail, remark: Remark) -> Bool {
  not talk.is_over() and every other in true_remarks(talk.party, talk.clues, :player, detail) {
    winnable_after(talk, detail, other) <= winnable_after(talk, detail, remark)
  }
}

// In a tie this prefers the usual remark, then a safe one, then one that rules a gift out, and then
// the first in the menu.
pub fn best_remark(talk: Talk, detail: Detail) -> Remark {
  require not talk.is_over() and talk.speaker is :player
  claim talk.party.allows(:player, result) and is_truthful(talk.clues, result, detail)
  claim wins_most(talk, detail, result)
  claim result == talk.usual_remark(detail)
    or not wins_most(talk, detail, talk.usual_remark(detail))

  usual = talk.usual_remark(detail)
  true_remarks(talk.party, talk.clues, :player, detail).max_by(remark => {
    line = Line { speaker: :player, remark }
    is_safe = talk.party is :surprise and talk.clues.exposed_by(line, detail).is_empty()
    is_informative = rules_something_out(talk.clues, line)
    (winnable_after(talk, detail, remark), remark == usual, is_safe, is_informative)
  }) else panic("something is always true")
}
