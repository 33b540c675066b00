import ./samples { cheryl, for_cousin, names }

fn hear(lines: [(Person, Remark)]) -> Clues {
  var clues = Clues { possible: cheryl() }
  for (speaker, remark) in lines { clues = clues.after(Line { speaker, remark }) }
  clues
}

test "Cheryl's birthday comes out as it does in the puzzle" {
  var clues = hear([(:player, :doesnt_know(:twin)), (:player, :dont_know)])
  expect names(clues.possible) == "drum easel flute globe hat"
  clues = clues.after(Line { speaker: :twin, remark: :know })
  expect names(clues.possible) == "easel globe hat"
  expect names(clues.candidates(:color(:blue))) == "globe hat"
  clues = clues.after(Line { speaker: :player, remark: :know })
  expect names(clues.possible) == "easel"
}

test "'I knew you didn't know' is about the moment before the admission" {
  expect names(hear([(:twin, :dont_know), (:player, :knew_you_didnt)]).possible)
    == "candle drum easel flute globe hat"
  expect names(hear([(:twin, :dont_know), (:player, :thought_you_might)]).possible) == "apron atlas"
}

test "only the latest line can be answered, and only if it's an admission" {
  reply = each(Remark.knew_you_didnt, Remark.thought_you_might)
  expect not hear([]).is_true(reply, :color(:red))
  expect not hear([(:player, :dont_know), (:twin, :know)]).is_true(reply, :color(:red))
}

test "'Twin might know' keeps the colors that have a gift alone at its price" {
  expect names(hear([(:player, :might_know(:twin))]).possible) == "apron atlas banjo"
}

test "a line exposes the gifts with the speaker's detail that it leaves alone in their wrapping" {
  clues = Clues { possible: for_cousin() }
  line = Line { speaker: :player, remark: :dont_know }
  expect names(clues.exposed_by(line, :color(:red))) == "apron"
  expect clues.exposed_by(line, :color(:green)).is_empty()
  expect clues.exposed_by(Line { ..line, remark: :doesnt_know(:twin) }, :color(:red)).is_empty()
}
