// What holds on the screen as a whole.
import ./dealer { Level }
import ./driver { Game }

test "every gift and every remark fits on 80 by 24, to the last turn" {
  var game = Game.new(each(Level.all), each(0..3))
  while not game.app.round.talk.is_over() { game.take_careful_turn() }
  screen = game.press("")
  expect game.app.round.shelf.all(gift => screen.contains(gift.item.name))
  expect screen.contains("No turns left") and not screen.contains("…")
}

test "a guided round crosses gifts out and says why, and the others leave that to the player" {
  var guided = Game.new(:first_words), unguided = Game.new(:own_pencil)
  screen = guided.press("1")
  expect screen.contains("jigsaw ×1") and screen.contains("× jigsaw")
  expect screen.contains("Line 1: Out goes each gift that was the only one left of its color.")
  unguided.take_careful_turn()
  expect not unguided.press("").contains("×")
}

test "any keys can be pressed on a screen of any size" (choices: [u8; 30], columns: u8, rows: u8) {
  set_time_limit(120s)
  var game = Game.new(:three_heads, Int(choices[0]))
  (more_columns, more_rows) = each((0, 0), (80, 23))  // Without these, most sizes take no keys.
  game.session.resize((Int(columns) + more_columns, Int(rows) + more_rows))
  for choice in choices {
    events = game.session.active_events().filter(event => event is not :key(:char('q'), _))
    game.session.send_event(events[choice % events.size])
    game.session.advance(1s)
    _ = game.press("")
    expect game.app.lines_shown() <= game.app.round.history.size
  }
}
