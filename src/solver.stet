// Looks ahead through a conversation, to see whether the player is sure to win, or can win at all.
import ./gifts { Detail, Gift }
import ./logic { Line, Remark, would_know }
import ./talk {
  Talk, choose_remark, discreet_remarks, is_discreet, is_useful, true_remarks, useful_remarks,
}

pub type Play =
  | careful   // rules a gift out whenever that can be done, but at a surprise only safely
  | heedless  // rules a gift out whenever that can be done, with no thought for safety
  | careless  // says anything that's true
  | passive   // says only "I don't know"

// Lists the remarks that such a player might make now, if they don't know the gift yet.
pub fn Play.remarks(self, talk: Talk, detail: Detail) -> List<Remark> {
  // The search and its claims share this list, so a careful remark that it missed would go
  // unchecked.
  claim if self is :careful {
    every remark: Remark {
      line = Line { speaker: :player, remark }
      result.has(remark)
        == if talk.party is :surprise {
          is_discreet(talk.party, talk.clues, line, detail)
        } else {
          is_useful(talk.party, talk.clues, line, detail)
        }
    }
  }

  match self {
    :careful if talk.party is :surprise => discreet_remarks(talk.party, talk.clues, :player, detail)
    :careful | :heedless => useful_remarks(talk.party, talk.clues, :player, detail)
    :careless => true_remarks(talk.party, talk.clues, :player, detail)
    :passive => [:dont_know]
  }
}

// The player's usual remark is a careful one, if they have any.
pub proof fn usual_remark_is_careful(talk: Talk, detail: Detail) {
  require talk.speaker is :player and not Play.careful.remarks(talk, detail).is_empty()

  claim Play.careful.remarks(talk, detail).has(talk.usual_remark(detail))
}

// This falls with every line and is never negative, which shows that looking ahead comes to an end.
// It allows three lines to a turn, even if there's no cousin, and takes off the speaker's place in
// this turn, which is 0, 1 or 2. Adding 2 makes up for that place once no turns are left.
pub spec fn countdown(talk: Talk) -> Int { 3 * talk.turns_left + 2 - Int(talk.speaker) }

// If this is the real gift, the player knows it by the time the turns run out, whichever remarks
// they choose in this kind of play. Until then they always have one to make, and at a surprise the
// cousin doesn't know the gift.
pub spec fn will_be_won(talk: Talk, gift: Gift, play: Play) -> Bool {
  decreases countdown(talk)

  if talk.party is :surprise and would_know(talk.clues.possible, gift.detail(:cousin)) {
    return false
  }

  if would_know(talk.clues.possible, gift.detail(:player)) { return true }
  if talk.is_over() { return false }
  detail = gift.detail(talk.speaker)
  if talk.speaker is not :player {
    return will_be_won(
      talk.after(choose_remark(talk.party, talk.clues, talk.speaker, detail)),
      gift,
      play,
    )
  }

  remarks = play.remarks(talk, detail)
  not remarks.is_empty() and every remark in remarks { will_be_won(talk.after(remark), gift, play) }
}

pub fn is_solvable(talk: Talk, gift: Gift, play: Play) -> Bool {
  claim result == will_be_won(talk, gift, play)

  if talk.party is :surprise and talk.clues.knows(gift.detail(:cousin)) { return false }
  if talk.clues.knows(gift.detail(:player)) { return true }
  if talk.is_over() { return false }
  detail = gift.detail(talk.speaker)
  if talk.speaker is not :player {
    return is_solvable(talk.after(talk.usual_remark(detail)), gift, play)
  }

  remarks = play.remarks(talk, detail)
  for remark in remarks {
    if not is_solvable(talk.after(remark), gift, play) { return false }
  }

  not remarks.is_empty()
}

// If this is the real gift, some true remarks of the player's, or none, lead to a moment when they
// know it and, at a surprise, the cousin doesn't.
pub spec fn can_be_won(talk: Talk, gift: Gift) -> Bool {
  decreases countdown(talk)

  if talk.party is :surprise and would_know(talk.clues.possible, gift.detail(:cousin)) {
    return false
  }

  if would_know(talk.clues.possible, gift.detail(:player)) { return true }
  if talk.is_over() { return false }
  detail = gift.detail(talk.speaker)
  if talk.speaker is not :player {
    return can_be_won(talk.after(choose_remark(talk.party, talk.clues, talk.speaker, detail)), gift)
  }

  any remark in true_remarks(talk.party, talk.clues, :player, detail) {
    can_be_won(talk.after(remark), gift)
  }
}

pub fn has_way_to_win(talk: Talk, gift: Gift) -> Bool {
  claim result == can_be_won(talk, gift)

  if talk.party is :surprise and talk.clues.knows(gift.detail(:cousin)) { return false }
  if talk.clues.knows(gift.detail(:player)) { return true }
  if talk.is_over() { return false }
  detail = gift.detail(talk.speaker)
  if talk.speaker is not :player {
    return has_way_to_win(talk.after(talk.usual_remark(detail)), gift)
  }

  for remark in true_remarks(talk.party, talk.clues, :player, detail) {
    if has_way_to_win(talk.after(remark), gift) { return true }
  }

  false
}

// This is given the player's detail, and never the gift. To say that just the real gift can't be
// won would tell the player which one it isn't.
pub fn is_hopeless(talk: Talk, detail: Detail) -> Bool {
  claim result == every gift in talk.clues.possible {
    if gift.has(detail) { not can_be_won(talk, gift) }
  }

  not talk.clues.possible.any(gift => gift.has(detail) and has_way_to_win(talk, gift))
}

// No remark makes the player forget the gift. At a surprise, though, more talk may give it away,
// unless it's the cousin who speaks.
pub proof fn knowledge_lasts(talk: Talk, remark: Remark, gift: Gift) {
  require not talk.is_over()
  require logic.is_truthful(talk.clues, remark, gift.detail(talk.speaker))

  claim if would_know(talk.clues.possible, gift.detail(:player))
      and (talk.party is not :surprise or talk.speaker is :cousin) {
    every play: Play {
      if will_be_won(talk, gift, play) { will_be_won(talk.after(remark), gift, play) }
    }
  }
}

// A shelf that forgives careless play can be solved by careful play too.
pub proof fn care_does_no_harm(talk: Talk, gift: Gift) {
  require talk.party is not :surprise
  decreases countdown(talk)
  claim if will_be_won(talk, gift, :careless) { will_be_won(talk, gift, :careful) }

  if not talk.is_over() {
    prove every remark: Remark {
      if will_be_won(talk.after(remark), gift, :careless) {
        will_be_won(talk.after(remark), gift, :careful)
      }
    } by {
      care_does_no_harm(talk.after(remark), gift)
    }
  }
}

// Play that's sure to win is a way to win.
pub proof fn sure_win_is_a_way(talk: Talk, gift: Gift, play: Play) {
  decreases countdown(talk)
  claim if will_be_won(talk, gift, play) { can_be_won(talk, gift) }

  if talk.is_over() or would_know(talk.clues.possible, gift.detail(:player)) { return }
  detail = gift.detail(talk.speaker)
  if talk.speaker is not :player {
    sure_win_is_a_way(talk.after(talk.usual_remark(detail)), gift, play)
  } else if play.remarks(talk, detail).first() is some(remark) {
    sure_win_is_a_way(talk.after(remark), gift, play)
  }
}

// No true remark of the player's, and no reply, brings back a gift that can't be won.
pub proof fn loss_lasts(talk: Talk, remark: Remark, gift: Gift) {
  require not talk.is_over()
  require logic.is_truthful(talk.clues, remark, gift.detail(talk.speaker))

  claim if not can_be_won(talk, gift) and is_playable(talk, remark, gift) {
    not can_be_won(talk.after(remark), gift)
  }
}

// The player keeps to the menu, and the others make the remark that they choose.
pub spec fn is_playable(talk: Talk, remark: Remark, gift: Gift) -> Bool {
  if talk.speaker is :player {
    talk.party.allows(:player, remark)
  } else {
    remark == choose_remark(talk.party, talk.clues, talk.speaker, gift.detail(talk.speaker))
  }
}
