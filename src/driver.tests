// Plays the game for the tests. A Session runs the view with no terminal.
import extra/term_ui as ui
import extra/tui
import ./app { App }
import ./dealer { Level }
import ./gifts { Gift }
import ./reader
import ./round { Round }
import ./view

// These are the keys for remarks in the menu.
pub const dont_know = "1"
pub const know = "2"
pub const twin_doesnt_know = "5"
pub const cousin_doesnt_know = "7"

pub const up = "\x1b[A"
pub const down = "\x1b[B"
pub const right = "\x1b[C"
pub const left = "\x1b[D"
pub const page_up = "\x1b[5~"
pub const page_down = "\x1b[6~"
pub const escape = "\x1b"
pub const wheel_up = "\x1b[<64;10;15M"  // over the conversation

pub const usual_prompt = "Press a number to say something true, or Enter if you can name the gift."

pub const lost_prompt =
  "This round can't be won now. Press Enter to name a gift and see the replay."

// A round keeps its gift private, and tells it only in a verdict. Every verdict has it, and asking
// for one changes nothing, so it doesn't matter which gift this names.
pub fn real_gift(round: Round) -> Gift { round.name_gift(round.shelf[0]).gift }

pub data Game { app: App, session: ui.Session }

pub fn Game.new(level: Level, seed: Int = 1) -> Game {
  var game = Game { app: App.new(level, seed), session: ui.Session.new((80, 24)) }
  game.close_rules()
  game
}

// This is the smallest window that the game accepts.
pub fn Game.at_80_by_23(level: Level, seed: Int) -> Game {
  var game = Game.new(level, seed)
  _ = game.resize(80, 23)
  game
}

pub fn Game.close_rules(edit self) {
  while @app.is_reading_rules() { _ = @press("\r") }
}

pub fn Game.frame(edit self) -> tui.Frame {
  edit app = @app
  @session.render((edit provider) => with ui.View = edit provider { view.show(edit app) })
}

// Returns the text on the screen after these keys are typed.
pub fn Game.press(edit self, keys: Str) -> Text {
  @session.send_keys(keys, uses_alt: false)
  @frame().text()
}

// Returns the text on the screen once the window has this size.
pub fn Game.resize(edit self, columns: Int, rows: Int) -> Text {
  @session.resize((columns, rows))
  @frame().text()
}

// Returns the text on the screen after this long with no key.
pub fn Game.wait(edit self, time: Duration) -> Text {
  @session.advance(time)
  @frame().text()
}

pub fn Game.prompt(edit self) -> Text { reader.prompt(@frame()) }

pub fn Game.notice(edit self) -> Text { reader.notice(@frame()) }

pub fn Game.wait_for_reply(edit self) {
  lines = @app.round.history.size
  while @app.round.history.size == lines {
    _ = @wait(@session.next_timeout() else panic("nobody is thinking"))
  }
}

// Makes the remark that has this key, waits for the replies, and returns the prompt after them.
pub fn Game.take_turn(edit self, key: Str) -> Text {
  _ = @press(key)
  for name in ["Twin", "Cousin"][..@app.level.party.people().size - 1] {
    expect @prompt() == "{name} is thinking…"
    @wait_for_reply()
  }

  @prompt()
}

// If no remark is careful, this makes a heedless one.
pub fn Game.take_careful_turn(edit self) {
  remark = @app.round.remarks(:careful).first() else @app.round.remarks(:heedless)[0]
  index = @app.level.party.remarks(:player).find(remark) else panic("it isn't on the menu")
  _ = @take_turn("{index + 1}")
}

// Returns what the hint says.
pub fn Game.take_hint(edit self) -> Text {
  _ = @press("hh")
  @notice()
}

pub fn Game.real_gift(self) -> Gift { real_gift(@app.round) }

pub fn Game.candidates(self) -> List<Gift> {
  @app.round.talk.clues.candidates(@app.round.player_detail())
}

// Names a gift, and looks at the verdict until Enter would go on.
pub fn Game.name(edit self, name: Str) -> Text {
  _ = @press("\r{name}\r")
  @wait(1s)
}

pub fn Game.expect_win(edit self, name: Str, stars: Str) {
  screen = @press("\r{name}\r")
  expect screen.contains("Yes, it's the {name}!") and screen.contains(stars)
}

pub fn Game.win(edit self) -> Text {
  while @candidates().size > 1 { @take_careful_turn() }
  @name(@candidates()[0].item.name)
}
