// A slow model of a listener. It works from the transcript alone, and by counting gifts.
import ./gifts { Gift, Person }
import ./logic { Line }

pub fn look_alikes(possible: [Gift], gift: Gift, person: Person) -> List<Gift> {
  possible.filter(other => match person {
    :player => other.color == gift.color
    :twin => other.price == gift.price
    :cousin => other.wrapping == gift.wrapping
  })
}

fn is_sure(possible: [Gift], gift: Gift, speaker: Person, other: Person) -> Bool {
  look_alikes(possible, gift, speaker).all(alike => look_alikes(possible, alike, other).size > 1)
}

pub fn listen(shelf: [Gift], lines: [Line]) -> List<Gift> {
  var stages: List<List<Gift>> = [copy shelf]
  for at, line in lines {
    (now, speaker) = (stages[at], line.speaker)
    stages.push(now.filter(gift => match line.remark {
      :dont_know => look_alikes(now, gift, speaker).size > 1
      :know => look_alikes(now, gift, speaker).size == 1
      :knew_you_didnt => is_sure(stages[at - 1], gift, speaker, lines[at - 1].speaker)
      :thought_you_might => not is_sure(stages[at - 1], gift, speaker, lines[at - 1].speaker)
      :doesnt_know(other) => is_sure(now, gift, speaker, other)
      :might_know(other) => not is_sure(now, gift, speaker, other)
    }))
  }

  stages[lines.size]
}

// Lists the gifts that the last speaker can't tell from `like`, and that are left alone in their
// wrapping. The last line was safe if there are none.
pub fn exposed(shelf: [Gift], lines: [Line], like: Gift) -> List<Gift> {
  left = listen(shelf, lines)
  look_alikes(left, like, lines[lines.size - 1].speaker)
    .filter(gift => look_alikes(left, gift, :cousin).size == 1)
}

// Returns the first line after which the cousin knew the real gift.
pub fn cousin_known_since(shelf: [Gift], lines: [Line], real: Gift) -> Int? {
  for count in 0..=lines.size {
    if look_alikes(listen(shelf, lines[..count]), real, :cousin).size == 1 { return count }
  }

  none
}
