// What each key does. Typing in the name box and scrolling the conversation are left to their
// widgets. The key help lists keys in the order that they're asked for here.
import extra/term_ui as ui
import extra/tui
import ./app { App }
import ./pencil { Direction }
import ./question { Request }
import ./round { Outcome }

const arrows: [(tui.Key, Direction); 4] = [
  (:left, :left),
  (:right, :right),
  (:up, :up),
  (:down, :down),
]

// This is the name of the replay's scrolling panel, which Up and Down move.
pub const beliefs_panel = "beliefs"

// Returns the key for the remark at this place in the menu.
pub fn remark_key(index: Int) -> Char { Char(u8('1' + index)) }

// Every key comes here before any widget or shortcut gets it. The handler returns true to drop it.
pub fn filter(edit app: App, window_fits: Bool) {
  ui.intercept_keys(event => {
    is_early_enter = event is :key(:enter, _) and app.enter_guard.press()
    if not window_fits { return event is not :key(:char('c'), :ctrl) }

    // The question sees every key, even one that has no use or is dropped.
    app.question.see_key(if event is :key(:char(letter), :plain) { letter } else { none })
    is_early_enter and app.phase is :replay(_, _) and not app.is_reading_rules()
  })

  // A key that term_ui has no name for, such as the middle of the keypad, comes only this way.
  if window_fits {
    ui.on_event(event => {
      if event is :unknown(_) { app.question.see_key(none) }
      false
    })
  }
}

pub fn handle(edit app: App) {
  if app.is_reading_rules() {
    rules_keys(edit app)
  } else {
    match app.phase {
      :talking => talking_keys(edit app)
      :naming(_) => if ui.is_pressed(:escape, help: "go back") { app.set_phase(:talking) }
      :replay(outcome, _) => replay_keys(edit app, outcome)
      :finished => if is_pressed_twice(edit app, :new_game) { app.play_again() }
    }
  }

  // In the name box, ? and q are letters.
  if app.phase is :naming(_) { return }
  if not app.is_reading_rules() and ui.is_pressed(:char('?'), help: "rules") {
    app.rules_page = :basics
  }

  if is_pressed_twice(edit app, :quit) { ui.quit() }
}

fn rules_keys(edit app: App) {
  next = app.next_rules_page()
  if ui.is_pressed(:enter, help: if next is none { "play" } else { "next page" })
      or ui.is_pressed(:escape) {
    app.rules_page = next
  }
}

fn talking_keys(edit app: App) {
  for index, remark in app.round.talk.party.remarks(:player) {
    if ui.is_pressed(:char(remark_key(index))) { app.say(remark) }
  }

  if ui.is_pressed(:enter, help: "name the gift") { app.set_phase(:naming("")) }
  if not app.level.is_guided { pencil_keys(edit app) }
  if is_pressed(:hint) { app.ask_for_hint() }
}

fn pencil_keys(edit app: App) {
  if ui.is_pressed(:char(' '), help: "cross out") { app.pencil.toggle() }
  for (key, direction) in arrows {
    if ui.is_pressed(key) { app.pencil.move(app.round.shelf, direction) }
  }
}

fn replay_keys(edit app: App, outcome: Outcome) {
  if ui.is_pressed(:up) { ui.scroll_by(beliefs_panel, -1) }
  if ui.is_pressed(:down) { ui.scroll_by(beliefs_panel, 1) }
  if ui.is_pressed(:left, help: "back") { app.step_replay(-1) }
  if ui.is_pressed(:right, help: "forward") { app.step_replay(1) }
  next = if outcome.verdict is :deduced { "go on" } else { "try a new shelf" }

  // `filter` has dropped any Enter that came too soon.
  if ui.is_pressed(:enter, help: next) { app.move_on() }
}

fn is_pressed(request: Request) -> Bool {
  ui.is_pressed(:char(request.key), help: request.name.replace("_", " "))
}

fn is_pressed_twice(edit app: App, request: Request) -> Bool {
  is_pressed(request) and app.question.confirm(request)
}
