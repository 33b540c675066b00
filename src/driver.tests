// Plays the game for the tests. A Session runs the view with no terminal.
import extra/term_ui as ui
import extra/tui
import ./app { App }
import ./dealer { Level }
import ./gifts { Gift }
import ./view

pub const up = "\x1b[A"
pub const down = "\x1b[B"
pub const right = "\x1b[C"
pub const left = "\x1b[D"
pub const page_up = "\x1b[5~"
pub const page_down = "\x1b[6~"
pub const escape = "\x1b"
pub const wheel_up = "\x1b[<64;10;15M"  // over the conversation

pub data Game { app: App, session: ui.Session }

pub fn Game.new(level: Level, seed: Int = 1) -> Game {
  var game = Game { app: App.new(level, seed), session: ui.Session.new((80, 24)) }
  game.close_rules()
  game
}

pub fn Game.close_rules(edit self) {
  while @app.is_reading_rules() { _ = @press("\r") }
}

pub fn Game.frame(edit self) -> tui.Frame {
  edit app = @app
  @session.render((edit provider) => with ui.View = edit provider { view.show(edit app) })
}

// Returns the text on the screen after these keys are typed.
pub fn Game.press(edit self, keys: Str) -> Text {
  @session.send_keys(keys, uses_alt: false)
  @frame().text()
}

// Returns the text on the screen once the window has this size.
pub fn Game.resize(edit self, columns: Int, rows: Int) -> Text {
  @session.resize((columns, rows))
  @frame().text()
}

// Returns the text on the screen after this long with no key.
pub fn Game.wait(edit self, time: Duration) -> Text {
  @session.advance(time)
  @frame().text()
}

pub fn Game.wait_for_reply(edit self) {
  lines = @app.round.history.size
  while @app.round.history.size == lines {
    _ = @wait(@session.next_timeout() else panic("nobody is thinking"))
  }
}

// Says something careful if it can, and waits for the replies.
pub fn Game.take_turn(edit self) {
  remark = @app.round.remarks(:careful).first() else @app.round.remarks(:heedless)[0]
  index = @app.level.party.remarks(:player).find(remark) else panic("it isn't on the menu")
  _ = @press("{index + 1}")
  while @app.round.is_computers_turn() { @wait_for_reply() }
}

pub fn Game.real_gift(self) -> Gift { @app.round.name_gift(@app.round.shelf[0]).gift }

pub fn Game.candidates(self) -> List<Gift> {
  @app.round.talk.clues.candidates(@app.round.player_detail())
}

// Names a gift, and looks at the verdict until Enter would go on.
pub fn Game.name(edit self, name: Str) -> Text {
  _ = @press("\r{name}\r")
  @wait(1s)
}

pub fn Game.win(edit self) -> Text {
  while @candidates().size > 1 { @take_turn() }
  @name(@candidates()[0].item.name)
}
