// The state of the game, and what the player can do to it. It knows nothing about the screen.
import random { Rng }
import ./dealer { Level, deal }
import ./logic { Remark }
import ./round { Refusal, Reveal, Round }

pub type Phase = talking | naming(typed: Text) | revealed(Reveal)

pub data App {
  rng: Rng,
  level: Level,
  round: Round,
  phase: Phase = :talking,
  // An answer to the player's last key.
  notice: Text = "",
}

pub fn App.new(level: Level, seed: Int) -> App { start(level, random.new(seed)) }

fn start(level: Level, take rng: Rng) -> App {
  round = deal(level, edit rng)
  App { rng, level, round }
}

table explain(refusal: Refusal) -> Str {
  :out_of_turn       => "It isn't your turn to speak."
  :nothing_to_answer => "You can only say that straight after an \"I don't know\"."
  :untrue            => "That isn't true, and nobody in this family lies. Look at your row again."
}

pub fn App.say(edit self, remark: Remark) {
  @notice.clear()
  @round.say(remark) catch refusal { @notice = explain(refusal) }
}

pub fn App.hear_reply(edit self) {
  @notice.clear()
  @round.hear_reply()
}

pub fn App.enter(edit self, take phase: Phase) {
  @notice.clear()
  @phase = phase
}

// A slip of the fingers costs nothing, but the first real name ends the round.
pub fn App.name_gift(edit self, typed: Str) {
  name = typed.trim().lower_ascii()
  named = @round.shelf.first_where(gift => gift.item.name == name) else {
    @notice = "No gift on the shelf has that name."
    return
  }

  @enter(:revealed(@round.name_gift(named)))
}

// Only a deduction leads on to the next level. Otherwise this one is dealt again.
pub fn App.move_on(edit self) {
  :revealed(ending) = @phase else return
  level = if ending.verdict is :deduced { @level.next() else :first_words } else { @level }
  self = start(level, @rng)
}
