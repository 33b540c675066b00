// One round: a shelf, the real gift, and the conversation so far. Only this module can see the real
// gift until the player has named one.
import ./gifts { Detail, Gift, Person }
import ./logic { Clues, Line, Remark, contradicts, is_safe, is_truthful, would_be_sure, would_know }
import ./solver { Play, can_be_won, is_hopeless, knowledge_lasts, will_be_won }
import ./talk { Party, Talk, has_safe_remark, is_discreet }

// A line, with what everyone knew when it was spoken.
pub data Spoken { before: Clues, line: Line }

pub type Round {
  pub readonly shelf: List<Gift>,
  pub readonly turn_limit: Size,
  pub readonly talk: Talk,
  pub readonly history: List<Spoken>,
  // On some turn of the player's, no gift of their color had a way to win.
  pub readonly is_called_lost: Bool = false,
  secret: Gift,
}
  // Each line was judged against the shelf and the lines before it, and the replay shows the same.
  claim clues_at(@history, @talk, 0).possible == @shelf
  claim clues_at(@history, @talk, 0).admission is none
  claim every index, spoken in @history {
    clues_at(@history, @talk, index + 1) == spoken.before.after(spoken.line)
  }
  // Nobody has lied.
  claim every spoken in @history {
    is_truthful(spoken.before, spoken.line.remark, @secret.detail(spoken.line.speaker))
  }
  // A gift is ruled out exactly when it contradicts something that was said.
  claim every gift: Gift {
    @talk.clues.possible.has(gift)
      == (@shelf.has(gift)
        and every spoken in @history { not contradicts(gift, spoken.before, spoken.line) })
  }
  // The same held before each line, which is what the replay shows.
  claim every index, spoken in @history {
    every gift: Gift {
      spoken.before.possible.has(gift)
        == (@shelf.has(gift) and every earlier in 0..index {
          not contradicts(gift, @history[earlier].before, @history[earlier].line)
        })
    }
  }
  // The real gift is never ruled out.
  claim @talk.clues.possible.has(@secret)
  // Everybody speaks once in each turn, in order, and only a finished turn has been used up.
  claim every index, spoken in @history { spoken.line.speaker == speaker_at(@talk.party, index) }
  claim @talk.speaker == speaker_at(@talk.party, @history.size)
  claim @talk.turns_left == @turn_limit - @history.size / lines_per_turn(@talk.party)
  claim if @talk.is_over() { @talk.speaker is :player }
  // A round that's called lost has no way to win, however the talk has gone on since.
  claim if @is_called_lost and keeps_to_menu(@history, @talk.party) {
    not can_be_won(@talk, @secret)
  }

// No key makes any other remark, such as one about a cousin who isn't there.
spec fn keeps_to_menu(history: [Spoken], party: Party) -> Bool {
  every spoken in history {
    if spoken.line.speaker is :player { party.allows(:player, spoken.line.remark) }
  }
}

spec fn lines_per_turn(party: Party) -> Int {
  if party is :twins { 2 } else { 3 }
}

spec fn speaker_at(party: Party, index: Int) -> Person {
  match index % lines_per_turn(party) {
    0 => :player
    1 => :twin
    else => :cousin
  }
}

spec fn clues_at(history: [Spoken], talk: Talk, count: Int) -> Clues {
  history.get(count)?.before else talk.clues
}

pub type Refusal = out_of_turn | nothing_to_answer | untrue

// A spoiled surprise has the number of the first line after which the cousin knew.
pub type Verdict = deduced | spoiled(Size) | lucky | wrong

// What the player is told once they name a gift. `gift` is the real one.
pub data Outcome { verdict: Verdict, named: Gift, gift: Gift }

pub fn Round.new(opening: Talk, secret: Gift) -> Round {
  require opening.clues.possible.has(secret)
  require opening.clues.admission is none and opening.speaker is :player
  claim not result.is_called_lost

  Round {
    shelf: opening.clues.possible,
    turn_limit: opening.turns_left,
    talk: opening,
    history: [],
    secret,
  }
}

// Only claims can call this, since a spec function is never built.
pub spec fn Round.real_gift(self) -> Gift { @secret }

// This kind of play from here on will win the round.
pub spec fn Round.is_on_track(self, play: Play) -> Bool { will_be_won(@talk, @secret, play) }

// At a surprise, a player who knows the gift has to name it, since more talk may give it away.
pub spec fn Round.must_be_named(self) -> Bool {
  @talk.party is :surprise and would_know(@talk.clues.possible, @player_detail())
}

pub fn Round.remarks(self, play: Play) -> List<Remark> { play.remarks(@talk, @player_detail()) }

pub fn Round.player_detail(self) -> Detail { @secret.detail(:player) }

pub fn Round.is_players_turn(self) -> Bool {
  claim result == (@talk.turns_left > 0 and @history.size % lines_per_turn(@talk.party) == 0)

  not @talk.is_over() and @talk.speaker is :player
}

pub fn Round.is_computers_turn(self) -> Bool {
  claim result == (@talk.turns_left > 0 and not @is_players_turn())

  not @talk.is_over() and @talk.speaker is not :player
}

// Returns what everyone knew after the first `count` lines.
pub fn Round.clues_after(self, count: Size) -> Clues {
  require count <= @history.size
  claim result == clues_at(@history, @talk, count)

  if count == @history.size { @talk.clues } else { @history[count].before }
}

// Returns the number of the line that ruled this gift out, counting from 1.
pub fn Round.line_against(self, gift: Gift) -> Int? {
  claim if result is some(number) {
    1 <= number <= @history.size
      and contradicts(gift, @history[number - 1].before, @history[number - 1].line)
  }

  // The gift was possible at every moment before that line, and at none since.
  claim every count in 0..=@history.size {
    clues_at(@history, @talk, count).possible.has(gift)
      == (@shelf.has(gift) and not (result is some(number) and number <= count))
  }

  index = try @history.find_where(spoken => {
    not spoken.before.is_true(spoken.line.remark, gift.detail(spoken.line.speaker))
  })

  index + 1
}

pub fn Round.ruled_out_by(self, number: Int) -> List<Gift> {
  require 1 <= number <= @history.size
  claim every gift: Gift {
    result.has(gift)
      == (@clues_after(number - 1).possible.has(gift)
        and not @clues_after(number).possible.has(gift))
  }

  @shelf.filter(gift => @line_against(gift) == number)
}

// If this line is an unsafe one of the player's at a surprise, lists the gifts of their color that
// it left alone in their wrapping.
pub fn Round.warning_for(self, number: Int) -> List<Gift> {
  require 1 <= number <= @history.size
  claim every gift: Gift {
    left = @clues_after(number).possible
    result.has(gift)
      == (@talk.party is :surprise
        and @history[number - 1].line.speaker is :player
        and left.has(gift)
        and gift.has(@player_detail())
        and would_know(left, gift.detail(:cousin)))
  }

  claim if @talk.party is :surprise and @history[number - 1].line.speaker is :player {
    result.is_empty()
      == is_safe(@history[number - 1].before, @history[number - 1].line, @player_detail())
  }

  spoken = @history[number - 1]
  if @talk.party is not :surprise or spoken.line.speaker is not :player { return [] }
  spoken.before.exposed_by(spoken.line, @player_detail())
}

// This is the same round, one line later.
spec fn Round.follows(self, earlier: Round) -> Bool {
  @secret == earlier.secret
    and @shelf == earlier.shelf
    and @turn_limit == earlier.turn_limit
    and @talk.party == earlier.talk.party
    and @history.size == earlier.history.size + 1
    and @history[..earlier.history.size] == earlier.history
}

fn Round.record(edit self, remark: Remark) {
  require not @talk.is_over()
  proved require is_truthful(@talk.clues, remark, @secret.detail(@talk.speaker))
  proved require @talk.speaker is :player or solver.is_playable(@talk, remark, @secret)

  proof knowledge_lasts(@talk, remark, @secret)
  proof solver.loss_lasts(@talk, remark, @secret)
  @history.push(Spoken { before: @talk.clues, line: Line { speaker: @talk.speaker, remark } })
  @talk = @talk.after(remark)
}

pub fn Round.refusal(self, remark: Remark) -> Refusal? {
  claim (result is none)
    == (@is_players_turn() and is_truthful(@talk.clues, remark, @player_detail()))

  if not @is_players_turn() { return :out_of_turn }
  if not @talk.clues.makes_sense(remark) { return :nothing_to_answer }
  if @talk.clues.is_true(remark, @player_detail()) { none } else { :untrue }
}

// Speaks the player's line.
pub fn Round.say(edit self, remark: Remark) {
  claim fails == ((old self).refusal(remark) is not none)
  claim if fails { identical(self, old self) }
  claim if succeeds {
    @follows(old self) and @history.last()?.line.remark == remark
  }

  claim @is_called_lost == old @is_called_lost
  claim if (old self).is_on_track(:careful) and (old self).remarks(:careful).has(remark) {
    @is_on_track(:careful) or (old self).must_be_named()
  }

  // Your own remark teaches you nothing, so you never learn the gift just before the twin speaks.
  claim @must_be_named() == (old self).must_be_named()

  // On a shelf that forgives careless play, nothing on the menu can spoil the round.
  claim if (old self).is_on_track(:careless) and @talk.party.allows(:player, remark) {
    @is_on_track(:careless) or (old self).must_be_named()
  }

  if @refusal(remark) is some(reason) { fail reason }
  @record(remark)
}

// Lets the twin or the cousin speak.
pub fn Round.hear_reply(edit self) {
  require @is_computers_turn()
  claim @follows(old self)

  // At a surprise, the twin's line is discreet if any true remark of theirs would be safe.
  claim if @talk.party is :surprise and old @talk.speaker is :twin {
    (clues, price) = (old @talk.clues, @secret.detail(:twin))
    @history.last() is some(spoken)
      and is_discreet(:surprise, clues, spoken.line, price)
        == has_safe_remark(:surprise, clues, :twin, price)
  }

  // The cousin's reply spoils nothing, so a player who has just learned the gift needn't hurry.
  claim if old @talk.speaker is :cousin or not (old self).must_be_named() {
    every play: Play {
      if (old self).is_on_track(play) { @is_on_track(play) }
    }
  }

  // The round is called lost once a turn of the player's begins with no way to win for any gift of
  // their color, and that's never taken back.
  claim @is_called_lost
    == (old @is_called_lost
      or (@is_players_turn() and every gift in @talk.clues.possible {
        if gift.color == @secret.color { not can_be_won(@talk, gift) }
      }))

  @record(@talk.usual_remark(@secret.detail(@talk.speaker)))

  // A lost round stays lost, though a later search might not say so. A reply that wouldn't have
  // been chosen for some other gift can still be true of it, and open a way to win with that one.
  if @is_players_turn() and not @is_called_lost {
    @is_called_lost = is_hopeless(@talk, @player_detail())
  }
}

spec fn Round.cousin_knows_after(self, count: Int) -> Bool {
  would_know(clues_at(@history, @talk, count).possible, @secret.detail(:cousin))
}

proof fn cousin_never_forgets(round: Round, earlier: Int, later: Int) {
  require 0 <= earlier <= later <= round.history.size
  decreases later
  claim if round.cousin_knows_after(earlier) { round.cousin_knows_after(later) }

  if earlier < later { cousin_never_forgets(round, earlier, later - 1) }
}

// Returns how many lines had been spoken when the cousin first knew the gift, if they know it.
fn Round.cousin_known_since(self) -> Size? {
  claim if result is some(number) { number <= @history.size }
  claim every count in 0..=@history.size {
    @cousin_knows_after(count) == (result is some(number) and number <= count)
  }

  prove every later in 0..=@history.size {
    every earlier in 0..=later {
      if @cousin_knows_after(earlier) { @cousin_knows_after(later) }
    }
  } by {
    cousin_never_forgets(self, earlier, later)
  }

  if not @talk.clues.knows(@secret.detail(:cousin)) { return none }
  @history.find_where(spoken => spoken.before.knows(@secret.detail(:cousin))) else @history.size
}

pub fn Round.name_gift(self, named: Gift) -> Outcome {
  claim (result.verdict is :wrong) == (named != @secret)

  // Sound reasoning always wins, unless it spoils a surprise, and nothing else does.
  claim (result.verdict is :deduced | :spoiled(_))
    == (@talk.clues.possible.has(named)
      and named.has(@player_detail())
      and would_know(@talk.clues.possible, @player_detail()))
  claim if result.verdict is :deduced | :spoiled(_) {
    (result.verdict is :spoiled(_))
      == (@talk.party is :surprise and @cousin_knows_after(@history.size))
  }

  // The cousin knew at every moment since that line, and at none before it.
  claim if result.verdict is :spoiled(number) {
    number <= @history.size
      and every count in 0..=@history.size { @cousin_knows_after(count) == (count >= number) }
  }

  verdict: Verdict = if named != @secret {
    :wrong
  } else if not @talk.clues.knows(@player_detail()) {
    :lucky
  } else if @talk.party is :surprise and @cousin_known_since() is some(number) {
    :spoiled(number)
  } else {
    :deduced
  }

  Outcome { verdict, named, gift: @secret }
}

// A surprise is won only while another gift in the same wrapping fits all that was said.
pub proof fn no_win_if_cousin_knows(round: Round, named: Gift) {
  require round.talk.party is :surprise and round.name_gift(named).verdict is :deduced

  claim any other in round.shelf {
    other != round.secret
      and other.wrapping == round.secret.wrapping
      and every spoken in round.history { not contradicts(other, spoken.before, spoken.line) }
  }
}

// "I knew you didn't know" and "I thought you might know" come only after an "I don't know", and
// are true of the person who said that, at the moment before they did. This goes by the transcript,
// and not by the admission that the clues keep.
pub proof fn answers_are_true_of_the_line_before(round: Round, index: Size) {
  require index < round.history.size
  require round.history[index].line.remark is :knew_you_didnt | :thought_you_might

  claim index > 0 and round.history[index - 1].line.remark is :dont_know
  claim if round.history.get(index - 1) is some(earlier) {
    answer = round.history[index].line
    detail = round.secret.detail(answer.speaker)
    would_be_sure(earlier.before.possible, detail, earlier.line.speaker)
      == (answer.remark is :knew_you_didnt)
  }
}

// Swap the real gift for any other that has the speaker's detail, and the reply stays the same.
pub fn reply_ignores_other_details(take a: Round, take b: Round) -> Bool {
  require a.talk == b.talk and a.is_computers_turn()
  require a.secret.detail(a.talk.speaker) == b.secret.detail(b.talk.speaker)
  claim result

  a.hear_reply()
  b.hear_reply()
  a.history.last() == b.history.last()
}

// The player can't tell these rounds apart. Only the real gift may differ, and not in its color.
pub spec fn Round.looks_like(self, other: Round) -> Bool {
  @shelf == other.shelf
    and @turn_limit == other.turn_limit
    and @talk == other.talk
    and @history == other.history
    and @is_called_lost == other.is_called_lost
    and @secret.color == other.secret.color
}

// Whether a remark is refused says nothing about the real gift but its color.
pub proof fn refusal_gives_nothing_away(a: Round, b: Round, remark: Remark) {
  require a.talk == b.talk and a.secret.color == b.secret.color
  claim a.refusal(remark) == b.refusal(remark)
}

// Nor does a warning, so it can't tell the player whether the cousin really knows.
pub proof fn warning_gives_nothing_away(a: Round, b: Round, number: Int) {
  require a.looks_like(b) and 1 <= number <= a.history.size
  claim a.warning_for(number) == b.warning_for(number)
}

// The talk ends when everybody has spoken as often as the turn limit allows: no sooner, and no
// later.
pub proof fn ends_at_the_turn_limit(round: Round) {
  claim round.history.size <= round.turn_limit * round.talk.party.people().size
  claim round.talk.is_over()
    == (round.history.size == round.turn_limit * round.talk.party.people().size)
}

// A player who stays on track has only one gift of their color left by the end, and it wins as soon
// as it's the only one.
pub proof fn on_track_wins(round: Round, gift: Gift, play: Play) {
  require round.is_on_track(play)
  require round.talk.is_over() or would_know(round.talk.clues.possible, round.player_detail())
  require round.talk.clues.possible.has(gift) and gift.has(round.player_detail())

  claim round.name_gift(gift).verdict is :deduced
}

// At a surprise, a careful player who doesn't know the gift yet always has a safe remark to make.
pub proof fn on_track_has_safe_remark(round: Round) {
  require round.talk.party is :surprise and round.is_on_track(:careful)
  require round.is_players_turn() and not round.must_be_named()

  claim has_safe_remark(:surprise, round.talk.clues, :player, round.player_detail())
}

// Once a round has been called lost, no name wins it.
pub proof fn lost_is_never_won(round: Round, named: Gift) {
  require round.is_called_lost and keeps_to_menu(round.history, round.talk.party)

  claim round.name_gift(named).verdict is not :deduced
}

// Careful play keeps a round on track, as any remarks do in round 1.
pub proof fn on_track_is_not_lost(round: Round, play: Play) {
  require round.is_on_track(play) and keeps_to_menu(round.history, round.talk.party)

  claim not round.is_called_lost

  solver.sure_win_is_a_way(round.talk, round.secret, play)
}
