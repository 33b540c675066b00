// Every sentence that a round shows. Titles and labels stay with what they're drawn on, and the
// rules and the final score are in pages.stet.
import ./gifts { Detail, Gift, Person }
import ./hint { Hint }
import ./logic { Line }
import ./question { Request }
import ./round { Outcome, Refusal, Round }
import ./talk { Party }

// These take the place of a line's effect, where there's none to show.
pub const pencil_commentary = "This time the crossing out is up to you: use the arrows and Space."

pub const guided_commentary =
  "In this round, gifts are crossed out for you as the talk rules them out."

pub const replay_commentary = "Here is what everyone could deduce, one line at a time."

pub const naming_prompt = "Which gift is it?"
pub const replay_prompt = "Step through the replay with ← and →."
const lost_prompt = "This round can't be won now. Press Enter to name a gift and see the replay."

pub const surprise_reminder = "The gift is a surprise: Cousin mustn't find out!"
pub const nobody_has_spoken = "Nobody has spoken yet."
pub const how_to_name = "You get one try. Type its name and press Enter."
pub const unknown_name = "No gift on the shelf has that name."
pub const wait_for_answer = "Wait for the answer."
pub const marks_corrected = "Your marks are now up to date."

pub fn names(gifts: [Gift]) -> Text { gifts.map(gift => gift.item.name).join(", ") }

pub fn detail(known: Detail) -> Text {
  match known {
    :color(color) => color.name
    :price(price) => "${price.dollars}"
    :wrapping(wrapping) => "{wrapping.symbol} {wrapping.name}"
  }
}

pub fn what_you_know(known: Detail) -> Text { "You know it's {detail(known)}." }

pub fn what_others_know(party: Party) -> Text {
  cousin = if party.has_cousin { " Cousin knows its wrapping ●▲■♥" } else { "" }
  "Twin knows its price.{cousin}"
}

table subject(person: Person) -> Str {
  :player => "color"
  :twin   => "price"
  :cousin => "wrapping"
}

// With three people in the room, "you" always means the player.
fn address(party: Party, person: Person) -> Str {
  if party is :twins or person is :player { "you" } else { person.title }
}

pub fn sentence(party: Party, line: Line) -> Text {
  previous = address(party, party.speaker_before(line.speaker))
  match line.remark {
    :dont_know => "I don't know."
    :know => "I know."
    :knew_you_didnt => "I knew {previous} didn't know."
    :thought_you_might => "I thought {previous} might know."
    :doesnt_know(other) => {
      name = address(party, other)
      if name == "you" { "I'm sure you don't know." } else { "I'm sure {name} doesn't know." }
    }
    :might_know(other) => "I think {address(party, other)} might know."
  }
}

// Says which gifts a line rules out, as a rule that the player can apply to the shelf.
fn reason(line: Line) -> Text {
  own = subject(line.speaker)
  match line.remark {
    :dont_know => "Out goes each gift that was the only one left of its {own}."
    :know => "A gift stays only if it was the only one left of its {own}."
    :knew_you_didnt => "Out goes each {own} that lost a gift to the line before."
    :thought_you_might => "A {own} stays only if it lost a gift to the line before."
    :doesnt_know(other) =>
      "Out goes each {own} that had the only gift left of some {subject(other)}."
    :might_know(other) =>
      "A {own} stays only if it had the only gift left of some {subject(other)}."
  }
}

// Says what the line with this number did to the shelf, and why.
pub fn effect(round: Round, number: Int) -> Text {
  gone = round.ruled_out_by(number)
  if gone.is_empty() {
    return "Line {number} ruled nothing out. It's true of every gift that was left."
  }

  "Line {number}: {reason(round.history[number - 1].line)}"
}

pub fn warning(exposed: [Gift]) -> Text { "Cousin would know: {names(exposed)}" }

// Says what someone can deduce, given the gifts that they still have to choose from.
pub fn belief(candidates: [Gift]) -> Text {
  last = candidates.last() else panic("the real gift is always a candidate")
  if candidates.size == 1 { return "it's the {last.item.name}!" }
  "{names(candidates[..candidates.size - 1])} or {last.item.name}"
}

pub fn verdict(outcome: Outcome) -> Text {
  name = outcome.gift.item.name
  match outcome.verdict {
    :deduced => "Yes, it's the {name}!"
    :spoiled(number) => "It's the {name}, but Cousin has known since line {number}."
    :lucky => "A lucky guess! It's the {name}, but you couldn't know that yet."
    :wrong => "No, it isn't the {outcome.named.item.name}. It's the {name}."
  }
}

pub fn talking_prompt(round: Round) -> Text {
  if round.talk.is_over() { return "The shop is closing. Press Enter to name the gift." }
  if round.is_computers_turn() { return "{round.talk.speaker.title} is thinking…" }
  if round.is_called_lost { return lost_prompt }
  "Press a number to say something true, or Enter if you can name the gift."
}

pub table explain(refusal: Refusal) -> Str {
  :out_of_turn       => "It isn't your turn to speak."
  :nothing_to_answer => "You can only say that straight after an \"I don't know\"."
  :untrue            => "That isn't true, and nobody in this family lies. Look at your row again."
}

pub table question_text(request: Request, took_hint: Bool) -> Str {
  :quit     | _     => "Press q again to quit."
  :hint     | false => "Press h again for a hint. It costs a star."
  :hint     | true  => "Press h again for a hint."
  :new_game | _     => "Press n again for a new game."
}

pub fn hint_text(party: Party, given: Hint) -> Text {
  match given {
    :name_it => "Only one gift of your color is left. Name it!"
    :guess => "The talk didn't settle it, so you'll have to guess."
    :give_up => lost_prompt
    :say(remark) => "Try saying: {sentence(party, Line { speaker: :player, remark })}"
    :risk(remark) => "Nothing is safe now. {hint_text(party, :say(remark))}"
  }
}
