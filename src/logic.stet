// What each remark means, and what a careful listener learns from it. Nothing here knows which gift
// is the real one.
import ./gifts { Detail, Gift, Person }

pub type Remark =
  | dont_know
  | know
  // These two answer an "I don't know", and are about the moment before it was said.
  | knew_you_didnt
  | thought_you_might
  // These two are about what someone else knows now.
  | doesnt_know(Person)
  | might_know(Person)

pub data Line { speaker: Person, remark: Remark }

// An "I don't know", with the gifts that were possible just before it.
pub data Admission { speaker: Person, possible: List<Gift> }

// What everyone has in common, at one point in a conversation.
pub data Clues {
  possible: List<Gift>,
  // The latest line, if that was "I don't know".
  admission: Admission? = none,
}

// A person knows the gift if their detail doesn't fit two of the possible ones.
pub spec fn would_know(possible: [Gift], detail: Detail) -> Bool {
  every a in possible {
    every b in possible {
      if a.has(detail) and b.has(detail) { a == b }
    }
  }
}

pub spec fn would_be_sure(possible: [Gift], detail: Detail, other: Person) -> Bool {
  every gift in possible {
    if gift.has(detail) { not would_know(possible, gift.detail(other)) }
  }
}

// Whether a speaker who has this detail would be telling the truth.
pub spec fn is_truthful(clues: Clues, remark: Remark, detail: Detail) -> Bool {
  match remark {
    :dont_know => not would_know(clues.possible, detail)
    :know => would_know(clues.possible, detail)
    :knew_you_didnt =>
      clues.admission is some(said) and would_be_sure(said.possible, detail, said.speaker)
    :thought_you_might =>
      clues.admission is some(said) and not would_be_sure(said.possible, detail, said.speaker)
    :doesnt_know(other) => would_be_sure(clues.possible, detail, other)
    :might_know(other) => not would_be_sure(clues.possible, detail, other)
  }
}

// A gift contradicts a line if that line would have been a lie, had it been the real gift.
pub spec fn contradicts(gift: Gift, clues: Clues, line: Line) -> Bool {
  not is_truthful(clues, line.remark, gift.detail(line.speaker))
}

fn identifies(possible: [Gift], detail: Detail) -> Bool {
  claim result == would_know(possible, detail)

  first = possible.first_where(gift => gift.has(detail)) else return true
  possible.all(gift => gift == first or not gift.has(detail))
}

fn could_be_known(possible: [Gift], detail: Detail, other: Person) -> Bool {
  claim result == not would_be_sure(possible, detail, other)

  possible.any(gift => gift.has(detail) and identifies(possible, gift.detail(other)))
}

// Returns the gifts that someone with this detail still has to choose from.
pub fn Clues.candidates(self, detail: Detail) -> List<Gift> {
  @possible.filter(gift => gift.has(detail))
}

pub fn Clues.knows(self, detail: Detail) -> Bool { identifies(@possible, detail) }

pub fn Clues.makes_sense(self, remark: Remark) -> Bool {
  @admission is not none or remark is not :knew_you_didnt | :thought_you_might
}

pub fn Clues.is_true(self, remark: Remark, detail: Detail) -> Bool {
  claim result == is_truthful(self, remark, detail)

  match remark {
    :dont_know => not @knows(detail)
    :know => @knows(detail)
    :knew_you_didnt | :thought_you_might => {
      said = @admission else return false
      could_be_known(said.possible, detail, said.speaker) == (remark is :thought_you_might)
    }
    :doesnt_know(other) => not could_be_known(@possible, detail, other)
    :might_know(other) => could_be_known(@possible, detail, other)
  }
}

// Returns the clues once everyone has heard this line.
pub fn Clues.after(self, line: Line) -> Clues {
  claim every gift: Gift {
    result.possible.has(gift) == (@possible.has(gift) and not contradicts(gift, self, line))
  }

  // "I knew you didn't know" is judged by the admission: who made it, and what was possible then.
  claim (result.admission is not none) == (line.remark is :dont_know)
  claim if result.admission is some(said) {
    said.speaker == line.speaker and said.possible == @possible
  }

  Clues {
    possible: @possible.filter(gift => @is_true(line.remark, gift.detail(line.speaker))),
    admission: if line.remark is :dont_know {
      Admission { speaker: line.speaker, possible: copy @possible }
    } else {
      none
    },
  }
}

// A line is safe if, once it's heard, each gift that's left with the speaker's detail still shares
// its wrapping with another that's left.
pub spec fn is_safe(clues: Clues, line: Line, detail: Detail) -> Bool {
  left = clues.after(line).possible
  every gift in left {
    if gift.has(detail) {
      any other in left { other != gift and other.wrapping == gift.wrapping }
    }
  }
}

// Returns the gifts with the speaker's detail that this line would leave alone in their wrapping.
pub fn Clues.exposed_by(self, line: Line, detail: Detail) -> List<Gift> {
  claim result.is_empty() == is_safe(self, line, detail)
  claim every gift: Gift {
    left = @after(line).possible
    result.has(gift)
      == (left.has(gift) and gift.has(detail) and would_know(left, gift.detail(:cousin)))
  }

  heard = @after(line)
  heard.possible.filter(gift => gift.has(detail) and heard.knows(gift.detail(:cousin)))
}
