// Understands the game's sentences as a player would. It shares nothing with wording.stet.
import ./gifts { Gift, Person }
import ./listener { look_alikes }
import ./logic { Remark }

pub fn person(name: Str) -> Person {
  match name {
    "You" => :player
    "Twin" => :twin
    "Cousin" => :cousin
    else => panic("nobody is called {name}")
  }
}

fn between(text: Str, prefix: Str, suffix: Str) -> Text? {
  rest = try text.strip_prefix(prefix)
  rest.strip_suffix(suffix)
}

fn addressee(people: [Person], speaker: Person, word: Str) -> Person {
  if word != "you" { return person(word) }
  if speaker is not :player { return :player }
  if people.size == 2 { :twin } else { panic("'you' could be the twin or the cousin") }
}

// `people` lists everyone in the order that they speak.
pub fn meaning(people: [Person], speaker: Person, sentence: Str) -> Remark {
  place = people.find(speaker) else panic("{speaker} isn't here")
  previous = people[(place - 1).floor_mod(people.size)]
  match sentence.words().list() {
    ["I", "don't", "know."] => :dont_know
    ["I", "know."] => :know
    ["I", "knew", who, "didn't", "know."] if addressee(people, speaker, who) == previous =>
      :knew_you_didnt
    ["I", "thought", who, "might", "know."] if addressee(people, speaker, who) == previous =>
      :thought_you_might
    ["I'm", "sure", who, "don't" | "doesn't", "know."] =>
      :doesnt_know(addressee(people, speaker, who))
    ["I", "think", who, "might", "know."] => :might_know(addressee(people, speaker, who))
    else => panic("{speaker} can't mean anything by: {sentence}")
  }
}

fn knower_of(subject: Str) -> Person {
  match subject {
    "color" => :player
    "price" => :twin
    "wrapping" => :cousin
    else => panic("a gift has no {subject}")
  }
}

// Returns the gifts that are left after doing what a reason says. `lost` has the gifts that the
// line before ruled out.
pub fn follow_reason(reason: Str, possible: [Gift], lost: [Gift]) -> List<Gift> {
  (subject, condition, stays) = if reason.strip_prefix("Out goes each ") is some(rest) {
    (noun, clause) = rest.cut_text(" that ")
    (noun, clause else panic("it gives no rule: {reason}"), false)
  } else {
    (noun, clause) = reason.trim_prefix("A ").cut_text(" stays only if it ")
    (noun, clause else panic("it gives no rule: {reason}"), true)
  }

  possible.filter(gift => stays == meets(condition, subject, gift, possible, lost))
}

fn meets(condition: Str, subject: Str, gift: Gift, possible: [Gift], lost: [Gift]) -> Bool {
  if subject == "gift" and between(condition, "was the only one left of its ", ".") is some(own) {
    return look_alikes(possible, gift, knower_of(own)).size == 1
  }

  if condition == "lost a gift to the line before." {
    return not look_alikes(lost, gift, knower_of(subject)).is_empty()
  }

  other =
    between(condition, "had the only gift left of some ", ".") else panic("unclear: {condition}")
  look_alikes(possible, gift, knower_of(subject))
    .any(alike => look_alikes(possible, alike, knower_of(other)).size == 1)
}
