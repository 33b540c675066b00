// Quitting, taking a hint and starting a new game ask first, so that a name typed outside the name
// box does none of them.
import ./gifts { Item }

pub table Request | key: Char {
  quit            | 'q'
  hint            | 'h'
  new_game        | 'n'
}

const longest_name = Item.all.map(item => item.name.size).max() else 0

pub type Question {
  // What the player has been asked to confirm.
  pub readonly pending: Request? = none,
  // This tells a question from the same one asked again, which has its own time to stand.
  pub readonly times_asked: Int = 0,
  last_letters: Text = "",
}

pub fn Question.new() -> Question { Question {} }

// Every key comes here before it does anything. `letter` is none for a key such as Enter.
pub fn Question.see_key(edit self, letter: Char?) {
  // No question outlasts any key but its own.
  claim if @pending is some(request) { old @pending == request and letter == request.key }

  // "watch" ends with the letter that begins "hat", so a key that may begin a second name is never
  // an answer.
  follows_name = Item.all.any(item => @last_letters.ends_with(item.name))
  begins_name = Item.all.any(item => letter == Char(item.name[0]))
  if (follows_name and begins_name) or letter != @pending?.key { @pending = none }
  @last_letters = match letter {
    some(typed) => "{@last_letters}{typed.lower_ascii()}".last_bytes(longest_name)
    none => ""
  }
}

// Returns true if this is the answer to the same request. Otherwise it asks.
pub fn Question.confirm(edit self, request: Request) -> Bool {
  claim result == (old @pending == request)
  claim if result { @pending is none } else { @pending == request }

  is_answer = @pending == request
  @pending = if is_answer { none } else { request }
  if not is_answer { @times_asked += 1 }
  is_answer
}

pub fn Question.lapse(edit self) { @pending = none }
