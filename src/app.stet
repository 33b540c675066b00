// The state of the game, and what the player can do to it. It knows nothing about the screen.
import random { Rng }
import ./dealer { Level, deal }
import ./enter_guard { EnterGuard }
import ./gifts { Gift }
import ./hint
import ./logic { Remark }
import ./pencil { Pencil }
import ./question { Question }
import ./round { Outcome, Round }
import ./wording

pub const max_stars = 3

pub data Score { level: Level, gift: Gift, stars: Size }

pub type Phase =
  | talking
  | naming(typed: Text)
  | replay(outcome: Outcome, lines_shown: Size)
  | finished

// Only a level that's a surprise has the second page of rules.
pub type RulesPage = basics | surprise

pub data App {
  rng: Rng,
  level: Level,
  round: Round,
  pencil: Pencil,
  phase: Phase = :talking,
  // An answer to the player's last key.
  notice: Text = "",
  question: Question = Question.new(),
  enter_guard: EnterGuard = EnterGuard.new(),
  took_hint: Bool = false,
  tried_untruth: Bool = false,
  scores: List<Score>,
  rules_page: RulesPage? = none,
}

pub fn App.new(level: Level, seed: Int) -> App {
  App { ..start(level, random.new(seed), []), rules_page: :basics }
}

fn start(level: Level, take rng: Rng, take scores: List<Score>) -> App {
  round = deal(level, edit rng)
  App { rng, level, pencil: Pencil { at: round.shelf[0] }, round, scores }
}

pub fn App.is_reading_rules(self) -> Bool { @rules_page is not none }

pub fn App.next_rules_page(self) -> RulesPage? {
  if @rules_page == :basics and @level.party is :surprise { :surprise } else { none }
}

// Returns what this round is still worth.
pub fn App.stars(self) -> Size {
  if @phase is :replay(outcome, _) and outcome.verdict is not :deduced { return 0 }
  max_stars - [@took_hint, @tried_untruth].count(slip => slip)
}

pub fn App.say(edit self, remark: Remark) {
  // The remark is spoken unless the round refuses it.
  claim if (old @round).refusal(remark) is none {
    @round.history.size == old @round.history.size + 1
      and @round.history.last()?.line.remark == remark
  } else {
    identical(@round, old @round)
  }

  @notice.clear()
  @round.say(remark) catch refusal {
    @notice = wording.explain(refusal)
    if refusal is :untrue { @tried_untruth = true }
  }
}

pub fn App.hear_reply(edit self) {
  @notice.clear()
  @round.hear_reply()
}

// While somebody is thinking there's no hint to give, so this asks nothing and costs nothing.
// Otherwise it asks first, since a hint costs a star.
pub fn App.ask_for_hint(edit self) {
  claim if @round.is_computers_turn() {
    identical(self, App { ..old self, notice: @notice }) and @notice == wording.wait_for_answer
  } else if old @question.pending == :hint {
    @took_hint and every gift in @round.shelf {
      @pencil.crossed.has(gift) == not @round.talk.clues.possible.has(gift)
    }
  } else {
    identical(self, App { ..old self, question: @question })
  }

  if @round.is_computers_turn() {
    @notice = wording.wait_for_answer
  } else if @question.confirm(:hint) {
    @take_hint()
  }
}

// A hint also corrects the player's pencil marks.
fn App.take_hint(edit self) {
  proved require not @round.is_computers_turn()

  @took_hint = true
  @pencil.crossed = @round.shelf.filter(gift => not @round.talk.clues.possible.has(gift))
  @notice = wording.hint_text(@level.party, hint.suggest(@round))
  if not @level.is_guided { @notice = "{wording.marks_corrected} {@notice}" }
}

pub fn App.set_phase(edit self, take phase: Phase) {
  @notice.clear()
  @phase = phase
}

// A slip of the fingers costs nothing, but the first real name ends the round.
pub fn App.name_gift(edit self, typed: Str) {
  // The verdict is on the gift whose whole name was typed, and any other text ends nothing.
  claim identical(@round, old @round)
  claim if @round.shelf.any(gift => gift.item.name == typed.trim().lower_ascii()) {
    @phase is :replay(outcome, _)
      and outcome.named.item.name == typed.trim().lower_ascii()
      and @round.shelf.has(outcome.named)
      and outcome == @round.name_gift(outcome.named)
  } else {
    @phase == old @phase
  }

  name = typed.trim().lower_ascii()
  named = @round.shelf.first_where(gift => gift.item.name == name) else {
    @notice = wording.unknown_name
    return
  }

  @set_phase(:replay(@round.name_gift(named), 0))
}

// The replay shows the round as it stood after its first few lines.
pub fn App.lines_shown(self) -> Size {
  if @phase is :replay(_, count) { count } else { @round.history.size }
}

pub fn App.step_replay(edit self, lines: Int) {
  if edit @phase is :replay(_, count) { count = (count + lines).clamp(0, @round.history.size) }
}

pub fn App.shows_deductions(self) -> Bool { @level.is_guided or @phase is :replay(_, _) }

// Only a deduction leads on to the next level. Otherwise this one is dealt again.
pub fn App.move_on(edit self) {
  claim if (old @phase) is :replay(outcome, _) and outcome.verdict is :deduced {
    match (old @level).next() {
      some(level) => @level == level and @phase is :talking
      none => @phase is :finished
    }
  } else {
    @level == old @level and @scores == old @scores and (@phase is :talking or @phase == old @phase)
  }

  :replay(outcome, _) = @phase else return
  if outcome.verdict is not :deduced {
    self = start(@level, @rng, @scores)
    return
  }

  @scores.push(Score { level: @level, gift: outcome.gift, stars: @stars() })
  match @level.next() {
    some(level) => {
      self = start(level, @rng, @scores)
      if level is :the_surprise { @rules_page = :surprise }
    }
    none => @set_phase(:finished)
  }
}

pub fn App.play_again(edit self) { self = start(:first_words, @rng, []) }

// These games are the same in all but the real gift, which has the same color in both.
pub spec fn App.looks_like(self, other: App) -> Bool {
  @round.looks_like(other.round) and identical(App { ..self, round: other.round }, other)
}

pub fn hint_gives_nothing_away(take a: App, take b: App) -> ProofOnly<Bool> {
  proved require a.looks_like(b)
  claim result

  a.ask_for_hint()
  b.ask_for_hint()
  proof_only(a.looks_like(b))
}

// This covers a remark that's refused, with its notice and its cost in stars.
pub fn remark_gives_nothing_away(take a: App, take b: App, remark: Remark) -> ProofOnly<Bool> {
  proved require a.looks_like(b)
  claim result

  a.say(remark)
  b.say(remark)
  proof_only(a.looks_like(b))
}

pub fn reply_gives_only_its_line_away(take a: App, take b: App) -> ProofOnly<Bool> {
  proved require a.looks_like(b) and a.round.is_computers_turn()
  claim result

  a.hear_reply()
  b.hear_reply()
  proof_only(a.looks_like(b) or a.round.history.last()?.line != b.round.history.last()?.line)
}

// A name either ends the round, or tells the player nothing.
pub fn no_guess_is_free(take a: App, take b: App, typed: Str) -> ProofOnly<Bool> {
  proved require a.looks_like(b)
  claim result

  a.name_gift(typed)
  b.name_gift(typed)
  proof_only(a.looks_like(b) or (a.phase is :replay(_, _) and b.phase is :replay(_, _)))
}
