// Who speaks when, what they can say, and what the computer chooses to say. Nothing here knows
// which gift is the real one.
import ./gifts { Detail, Gift, Person }
import ./logic { Clues, Line, Remark, is_safe, is_truthful }

// At a surprise, the gift is for the cousin, and the other two mustn't let the cousin work it out.
pub table Party | has_cousin: Bool {
  twins         | false
  with_cousin   | true
  surprise      | true
}

// Lists everyone in the order that they speak.
pub fn Party.people(self) -> List<Person> {
  match self {
    :twins => [:player, :twin]
    :with_cousin | :surprise => [:player, :twin, :cousin]
  }
}

pub fn Party.speaker_after(self, speaker: Person) -> Person {
  match speaker {
    :player => :twin
    :twin => if @has_cousin { :cousin } else { :player }
    :cousin => :player
  }
}

pub fn Party.speaker_before(self, speaker: Person) -> Person {
  match speaker {
    :player => if @has_cousin { :cousin } else { :twin }
    :twin => :player
    :cousin => :twin
  }
}

// So the "you" in "I knew you didn't know" is whoever spoke last.
pub proof fn turns_go_in_order(party: Party, speaker: Person) {
  require party.people().has(speaker)

  claim party.speaker_before(party.speaker_after(speaker)) == speaker
}

// Nobody talks about themselves by name, or about a cousin who isn't there.
pub spec fn Party.allows(self, speaker: Person, remark: Remark) -> Bool {
  match remark {
    :doesnt_know(other) | :might_know(other) =>
      other != speaker and (@has_cousin or other is not :cousin)
    else => true
  }
}

// Lists every remark that this speaker has, whether it's true or not.
pub fn Party.remarks(self, speaker: Person) -> List<Remark> {
  claim every remark: Remark { result.has(remark) == @allows(speaker, remark) }

  var remarks: List<Remark> = [:dont_know, :know, :knew_you_didnt, :thought_you_might]
  for other in @people() {
    if other != speaker { remarks.extend([:doesnt_know(other), :might_know(other)]) }
  }

  remarks
}

spec fn is_informative(clues: Clues, line: Line) -> Bool {
  any gift in clues.possible { logic.contradicts(gift, clues, line) }
}

pub fn rules_something_out(clues: Clues, line: Line) -> Bool {
  claim result == is_informative(clues, line)

  clues.possible.any(gift => not clues.is_true(line.remark, gift.detail(line.speaker)))
}

// A useful remark is a true one, which rules out a gift unless no true remark can.
pub spec fn is_useful(party: Party, clues: Clues, line: Line, detail: Detail) -> Bool {
  party.allows(line.speaker, line.remark)
    and is_truthful(clues, line.remark, detail)
    and (is_informative(clues, line) or every remark: Remark {
      if party.allows(line.speaker, remark) and is_truthful(clues, remark, detail) {
        not is_informative(clues, Line { speaker: line.speaker, remark })
      }
    })
}

pub fn true_remarks(party: Party, clues: Clues, speaker: Person, detail: Detail) -> List<Remark> {
  claim every remark: Remark {
    result.has(remark) == (party.allows(speaker, remark) and is_truthful(clues, remark, detail))
  }

  party.remarks(speaker).filter(remark => clues.is_true(remark, detail))
}

// Lists the true remarks that rule out a gift, or all the true ones if none of them does.
pub fn useful_remarks(party: Party, clues: Clues, speaker: Person, detail: Detail) -> List<Remark> {
  claim result.size > 0
  claim every remark: Remark {
    result.has(remark) == is_useful(party, clues, Line { speaker, remark }, detail)
  }

  truths = true_remarks(party, clues, speaker, detail)
  prove truths.has(:dont_know) or truths.has(:know)  // So the result is never empty.
  prefer_informative(clues, speaker, truths)
}

fn prefer_informative(clues: Clues, speaker: Person, take remarks: List<Remark>) -> List<Remark> {
  informative = remarks.filter(remark => rules_something_out(clues, Line { speaker, remark }))
  if informative.is_empty() { remarks } else { informative }
}

pub spec fn is_true_and_safe(party: Party, clues: Clues, line: Line, detail: Detail) -> Bool {
  party.allows(line.speaker, line.remark)
    and is_truthful(clues, line.remark, detail)
    and is_safe(clues, line, detail)
}

pub spec fn has_safe_remark(party: Party, clues: Clues, speaker: Person, detail: Detail) -> Bool {
  any remark: Remark {
    is_true_and_safe(party, clues, Line { speaker, remark }, detail)
  }
}

// Lists the remarks that are both true and safe.
pub fn safe_remarks(party: Party, clues: Clues, speaker: Person, detail: Detail) -> List<Remark> {
  true_remarks(party, clues, speaker, detail)
    .filter(remark => clues.exposed_by(Line { speaker, remark }, detail).is_empty())
}

// A discreet remark is a true, safe one, which rules out a gift unless no such remark can.
pub spec fn is_discreet(party: Party, clues: Clues, line: Line, detail: Detail) -> Bool {
  is_true_and_safe(party, clues, line, detail)
    and (is_informative(clues, line) or every remark: Remark {
      other = Line { speaker: line.speaker, remark }
      if is_true_and_safe(party, clues, other, detail) { not is_informative(clues, other) }
    })
}

pub fn discreet_remarks(
  party: Party,
  clues: Clues,
  speaker: Person,
  detail: Detail,
) -> List<Remark> {
  claim result.is_empty() == not has_safe_remark(party, clues, speaker, detail)
  claim every remark: Remark {
    result.has(remark) == is_discreet(party, clues, Line { speaker, remark }, detail)
  }

  prefer_informative(clues, speaker, safe_remarks(party, clues, speaker, detail))
}

// The computer would rather state a fact than speculate. It picks the lowest rank that's useful.
table rank(remark: Remark) -> Int {
  :know              => 0
  :knew_you_didnt    => 1
  :dont_know         => 2
  :doesnt_know(_)    => 3
  :thought_you_might => 4
  :might_know(_)     => 5
}

// This is all of the twin's mind, and the cousin's. It's given a detail, and never the gift.
pub fn choose_remark(party: Party, clues: Clues, speaker: Person, detail: Detail) -> Remark {
  claim if party is :surprise
      and speaker is not :cousin
      and has_safe_remark(party, clues, speaker, detail) {
    is_discreet(party, clues, Line { speaker, remark: result }, detail)
  } else {
    is_useful(party, clues, Line { speaker, remark: result }, detail)
  }

  if party is :surprise
      and speaker is not :cousin
      and discreet_remarks(party, clues, speaker, detail).min_by(rank) is some(remark) {
    return remark
  }

  useful_remarks(party, clues, speaker, detail).min_by(rank) else panic("something is always true")
}

// Where a conversation stands. In one turn everybody speaks once, and the player goes first.
pub data Talk { party: Party, clues: Clues, speaker: Person = :player, turns_left: Size }

pub fn Talk.new(party: Party, shelf: [Gift], turns: Size) -> Talk {
  Talk { party, clues: Clues { possible: shelf }, turns_left: turns }
}

pub fn Talk.is_over(self) -> Bool { @turns_left == 0 }

// Returns what the next speaker says if they have this detail, and choose without looking ahead.
// Twin and Cousin always reply with it, and a hint prefers it.
pub fn Talk.usual_remark(self, detail: Detail) -> Remark {
  choose_remark(@party, @clues, @speaker, detail)
}

pub fn Talk.after(self, remark: Remark) -> Talk {
  require not @is_over()
  claim result.party == @party and result.clues == @clues.after(Line { speaker: @speaker, remark })

  // A turn is used up when its last speaker has spoken, and not before.
  claim every place, person in @party.people() {
    if person == @speaker {
      match @party.people().get(place + 1) {
        some(next) => result.speaker == next and result.turns_left == @turns_left
        none => result.speaker is :player and result.turns_left == @turns_left - 1
      }
    }
  }

  next = @party.speaker_after(@speaker)
  Talk {
    party: @party,
    clues: @clues.after(Line { speaker: @speaker, remark }),
    speaker: next,
    turns_left: if next is :player { @turns_left - 1 } else { @turns_left },
  }
}
