// A slow model of a round: what can be said, the replies, the verdict and the ways to win. It uses
// only the slow listener.
import ./gifts { Gift, Person }
import ./listener { cousin_known_since, exposed, listen, look_alikes }
import ./logic { Line, Remark }
import ./round { Verdict }
import ./talk { Party }

pub data Model { party: Party, shelf: List<Gift>, real: Gift, lines: List<Line> = [] }

pub fn Model.people(self) -> List<Person> {
  if @party is :twins { [:player, :twin] } else { [:player, :twin, :cousin] }
}

pub fn Model.after(self, line: Line) -> Model { Model { ..self, lines: @lines + [line] } }

pub fn Model.left(self) -> List<Gift> { listen(@shelf, @lines) }

pub fn Model.is_over(self, turn_limit: Size) -> Bool { @lines.size == turn_limit * @people().size }

pub fn Model.player_knows(self) -> Bool { look_alikes(@left(), @real, :player).size == 1 }

// Lists the true remarks, in the computer's order of preference.
pub fn Model.truths(self, speaker: Person) -> List<Line> {
  others = @people().filter(other => other != speaker)
  var remarks: List<Remark> = [:know, :knew_you_didnt, :dont_know]
  for other in others { remarks.push(:doesnt_know(other)) }
  remarks.push(:thought_you_might)
  for other in others { remarks.push(:might_know(other)) }
  can_answer = @lines.last()?.remark == :dont_know
  remarks
    .filter(remark => can_answer or remark is not :knew_you_didnt | :thought_you_might)
    .map(remark => Line { speaker, remark })
    .filter(line => listen(@shelf, @lines + [line]).has(@real))
}

pub fn Model.safe(self, speaker: Person) -> List<Line> {
  @truths(speaker).filter(line => exposed(@shelf, @lines + [line], @real).is_empty())
}

pub fn Model.best_of(self, options: [Line]) -> List<Line> {
  left = @left()
  informative = options.filter(line => listen(@shelf, @lines + [line]) != left)
  if informative.is_empty() { copy options } else { informative }
}

pub fn Model.reply(self, speaker: Person) -> Line {
  if @party is :surprise
      and speaker is not :cousin
      and @best_of(@safe(speaker)).first() is some(line) {
    return line
  }

  @best_of(@truths(speaker))[0]
}

pub fn Model.verdict(self) -> Verdict {
  if not @player_knows() { return :lucky }
  if @party is :surprise and cousin_known_since(@shelf, @lines, @real) is some(number) {
    :spoiled(Size(number))
  } else {
    :deduced
  }
}

// Tries naming the gift after every line of every way to go on.
fn Model.can_win(self, turn_limit: Size) -> Bool {
  if @verdict() is :deduced { return true }
  if @is_over(turn_limit) { return false }
  people = @people()
  speaker = people[@lines.size % people.size]
  options = if speaker is :player { @truths(:player) } else { [@reply(speaker)] }
  options.any(line => @after(line).can_win(turn_limit))
}

// Counts the gifts of the player's color that are left, and that have a way to win.
pub fn Model.winnable(self, turn_limit: Size) -> Int {
  look_alikes(@left(), @real, :player).count(real => Model { ..self, real }.can_win(turn_limit))
}

const menu: [Remark; 8] = [
  :dont_know,
  :know,
  :knew_you_didnt,
  :thought_you_might,
  :doesnt_know(:twin),
  :might_know(:twin),
  :doesnt_know(:cousin),
  :might_know(:cousin),
]

// Returns the remark that keeps the most gifts winnable, with ties broken as a hint breaks them.
pub fn Model.best_line(self, turn_limit: Size) -> Line {
  counted = @truths(:player).map(line => (line, @after(line).winnable(turn_limit)))
  most = counted.map(((_, count)) => count).max()
  best = counted.filter(((_, count)) => count == most).map(((line, _)) => line)
  usual = @reply(:player)
  if best.has(usual) { return usual }
  safe = best.filter(line => @party is :surprise and @safe(:player).has(line))
  @best_of(if safe.is_empty() { best } else { safe })
      .min_by(line => menu.find(line.remark) else panic("it isn't on the menu"))
    else panic("nothing is true")
}
