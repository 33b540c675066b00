// What the screen shows, and what each key does.
import extra/term_ui as ui
import extra/tui { Run, Style }
import ./app { App }
import ./gifts { Gift }
import ./logic { Line }
import ./pages
import ./pencil { Direction }
import ./question { Request }
import ./round { Outcome, Round }
import ./shelf_view { Mark }
import ./wording

// This pause lets the player see what each line does to the shelf.
const thinking_time = 1500ms

// A question lapses this long after the key that last asked it.
const question_time = 5s

const side_width = 35

// The smallest window that shows round 6's whole shelf and every remark.
const min_columns = 80
const min_rows = 23

const arrows: [(tui.Key, Direction); 4] = [
  (:left, :left),
  (:right, :right),
  (:up, :up),
  (:down, :down),
]

const bold = Style { bold: true }
const dim = Style { dim: true }
const accent = Style { color: :cyan, bold: true }
const alert = Style { color: :yellow, bold: true }

// This runs again after every key or timer, so it changes the state only inside handlers.
pub fn show(edit app: App) {
  ui.with_size((columns, rows) => {
    fits = columns >= min_columns and rows >= min_rows
    filter_keys(edit app, fits)
    if not fits {
      pages.too_small(needed: (min_columns, min_rows), actual: (columns, rows))
    }

    visible_if(fits, () => current_screen(edit app))

    // A timer that isn't called is dropped, so each starts again in full once the window fits.
    if fits {
      reply_timer(edit app)
      app.enter_guard.run_timers(app.phase is :replay(_, _), (name, delay) => ui.after(name, delay))
      question_timer(edit app)
    }
  })
}

// A widget that isn't drawn forgets its cursor and its scrolling, so this draws it with no height.
fn visible_if(is_visible: Bool, content: fn()) {
  ui.column(height: if is_visible { :fill } else { :fixed(0) }, content)
}

// Every key comes here before any widget or shortcut gets it. The handler returns true to drop it.
fn filter_keys(edit app: App, window_fits: Bool) {
  ui.intercept_keys(event => {
    is_early_enter = event is :key(:enter, _) and app.enter_guard.press()
    if not window_fits { return event is not :key(:char('c'), :ctrl) }

    // The question sees every key, even one that has no use or is dropped.
    app.question.see_key(if event is :key(:char(letter), :plain) { letter } else { none })
    is_early_enter and app.phase is :replay(_, _) and not app.is_reading_rules()
  })

  // A key that term_ui has no name for, such as the middle of the keypad, comes only this way.
  if window_fits {
    ui.on_event(event => {
      if event is :unknown(_) { app.question.see_key(none) }
      false
    })
  }
}

fn is_pressed(request: Request) -> Bool {
  ui.is_pressed(:char(request.key), help: request.name.replace("_", " "))
}

fn is_pressed_twice(edit app: App, request: Request) -> Bool {
  is_pressed(request) and app.question.confirm(request)
}

fn reply_timer(edit app: App) {
  if app.is_reading_rules() or app.phase is not :talking { return }
  if app.round.is_computers_turn() and ui.after("reply {app.round.history.size}", thinking_time) {
    app.hear_reply()
  }
}

fn question_timer(edit app: App) {
  if app.question.pending is not none
      and ui.after("question {app.question.times_asked}", question_time) {
    app.question.lapse()
  }
}

fn current_screen(edit app: App) {
  if app.rules_page is some(page) {
    match page {
      :basics => pages.rules()
      :surprise => pages.surprise_rules()
    }

    visible_if(false, () => conversation(app))
    next = app.next_rules_page()
    if ui.is_pressed(:enter, help: if next is none { "play" } else { "next page" })
        or ui.is_pressed(:escape) {
      app.rules_page = next
    }
  } else {
    match app.phase {
      :talking => round_screen(edit app, (edit state) => remark_menu(edit state))
      :naming(_) => round_screen(edit app, (edit state) => name_input(edit state))
      :replay(outcome, _) => {
        round_screen(edit app, (edit state) => replay_panel(state, outcome))
        replay_keys(edit app, outcome)
      }
      :finished => {
        pages.finale(app.scores)
        if is_pressed_twice(edit app, :new_game) { app.play_again() }
      }
    }
  }

  if app.phase is not :naming(_) {
    if not app.is_reading_rules() and ui.is_pressed(:char('?'), help: "rules") {
      app.rules_page = :basics
    }

    if is_pressed_twice(edit app, :quit) { ui.quit() }
  }

  footer(app)
}

fn footer(app: App) {
  ui.row(() => {
    ui.label(" ")

    // These two pages have no bottom rows to ask in.
    if (app.is_reading_rules() or app.phase is :finished)
        and app.question.pending is some(request) {
      return ask(app, request)
    }

    // With an entry each in the key help, these two wouldn't fit in the row.
    if app.phase is :replay(_, _) and not app.is_reading_rules() {
      ui.styled_text([Run { text: "up/down" }, Run { text: " more  ", style: dim }], wraps: false)
    }

    ui.key_help()
  })
}

fn round_screen(edit app: App, side_panel: fn(edit App)) {
  ui.with_size((_, rows) => {
    header(app)
    shelf_view.show(app.round, if rows >= 32 { 1 } else { 0 }, gift => mark(app, gift))
    ui.row(height: :fill, () => {
      conversation(app)
      side_panel(edit app)
    })

    ui.column(height: :fixed(2), padding: (1, 0), () => bottom_rows(app))
  })
}

fn header(app: App) {
  ui.row(gap: 2, padding: (1, 0), () => {
    ui.label("What Does Your Twin Know", style: accent)
    ui.spacer()
    ui.label("Round {app.level.number()}: {app.level.title}")
    ui.label(pages.stars(app.stars()), style: Style { color: :yellow })
  })

  if app.phase is :replay(outcome, _) {
    style = Style { color: if outcome.verdict is :deduced { :green } else { :yellow }, bold: true }
    return ui.label(" {wording.verdict(outcome)}", style: style)
  }

  ui.styled_text(
    [
      Run { text: " {wording.what_you_know(app.round.player_detail())}", style: bold },
      Run { text: " {wording.what_others_know(app.level.party)}" },
    ],
    wraps: false,
  )

  // These shelves have a color fewer than round 6's, which leaves room for the row.
  if app.level.party is :surprise {
    ui.label(" {wording.surprise_reminder}", style: Style { color: :yellow })
  }
}

fn mark(app: App, gift: Gift) -> Mark {
  // The game's crosses are exactly those that follow from the lines on the screen.
  claim if app.shows_deductions()
      and app.round.shelf.has(gift)
      and app.lines_shown() <= app.round.history.size {
    result.is_out == not app.round.clues_after(app.lines_shown()).possible.has(gift)
  }

  if not app.shows_deductions() {
    is_out = app.pencil.crossed.has(gift)
    return Mark {
      is_out,
      is_highlighted: gift == app.pencil.at,
      tag: if is_out { "×" } else { "" },
    }
  }

  if app.round.line_against(gift) is some(number) and number <= app.lines_shown() {
    return Mark { is_out: true, is_highlighted: number == app.lines_shown(), tag: "×{number}" }
  }

  Mark { tag: if app.phase is :replay(outcome, _) and gift == outcome.gift { "✓" } else { "" } }
}

fn conversation(app: App) {
  round = app.round
  ui.panel("The conversation", width: :fill, () => {
    if app.lines_shown() == 0 { return ui.label(" {wording.nobody_has_spoken}", style: dim) }

    // A list with a new name starts at its end, so each line and each replay step comes into sight.
    name = "{app.lines_shown()} lines"
    ui.scroll_list(name, app.lines_shown(), follows_end: true, takes_focus: false, index => {
      line = round.history[index].line
      ui.styled_text([
        Run { text: "{index + 1} ".pad_start(3), style: dim },
        Run { text: line.speaker.title.pad_end(7), style: accent },
        Run { text: wording.sentence(round.talk.party, line) },
      ])
      if app.shows_deductions() {
        ruled_out(round, index + 1)
        warning(round.warning_for(index + 1))
      }
    })
  })
}

fn ruled_out(round: Round, number: Int) {
  gone = round.ruled_out_by(number)
  ui.row(() => {
    ui.label("× ", style: dim, align: :right, width: :fixed(12))
    ui.text(if gone.is_empty() { "nothing" } else { wording.names(gone) }, style: dim, width: :fill)
  })
}

// This is indented less than the crosses, so that any two names fit on its row.
fn warning(exposed: [Gift]) {
  if exposed.is_empty() { return }
  ui.row(() => {
    ui.label("! ", style: alert, align: :right, width: :fixed(5))
    ui.text(wording.warning(exposed), style: alert, width: :fill)
  })
}

fn pencil_keys(edit app: App) {
  if ui.is_pressed(:char(' '), help: "cross out") { app.pencil.toggle() }
  for (key, direction) in arrows {
    if ui.is_pressed(key) { app.pencil.move(app.round.shelf, direction) }
  }
}

fn remark_menu(edit app: App) {
  talk = app.round.talk
  turn = app.level.turns - talk.turns_left + 1
  title = if talk.is_over() { "No turns left" } else { "Turn {turn} of {app.level.turns}" }
  ui.panel(title, width: :fixed(side_width), () => {
    for index, remark in talk.party.remarks(:player) {
      key = Char(u8('1' + index))
      is_open = app.round.is_players_turn() and talk.clues.makes_sense(remark)
      ui.styled_text(
        [
          Run { text: " {key} ", style: if is_open { accent } else { dim } },
          Run {
            text: wording.sentence(talk.party, Line { speaker: :player, remark }),
            style: Style { dim: not is_open },
          },
        ],
        wraps: false,
      )
      if ui.is_pressed(:char(key)) { app.say(remark) }
    }
  })

  if ui.is_pressed(:enter, help: "name the gift") { app.set_phase(:naming("")) }
  if not app.level.is_guided { pencil_keys(edit app) }
  if is_pressed(:hint) { app.ask_for_hint() }
}

fn name_input(edit app: App) {
  ui.panel("Name the gift", width: :fixed(side_width), gap: 1, padding: (1, 0), () => {
    ui.text(wording.how_to_name)
    if edit app.phase is :naming(typed)
        and ui.text_input("name", edit typed, placeholder: "its name") {
      app.name_gift(copy typed)
    }
  })

  if ui.is_pressed(:escape, help: "go back") { app.set_phase(:talking) }
}

fn replay_panel(app: App, outcome: Outcome) {
  lines = app.lines_shown()
  moment = if lines == 0 {
    "at the start"
  } else {
    "after line {lines} of {app.round.history.size}"
  }

  ui.panel("Replay: {moment}", width: :fixed(side_width), padding: (1, 0), () => {
    // With the focus, this would take Page Up and Page Down from the conversation.
    ui.scroll("beliefs", takes_focus: false, () => beliefs(app.round, lines, outcome.gift))
  })
}

fn replay_keys(edit app: App, outcome: Outcome) {
  if ui.is_pressed(:up) { ui.scroll_by("beliefs", -1) }
  if ui.is_pressed(:down) { ui.scroll_by("beliefs", 1) }
  if ui.is_pressed(:left, help: "back") { app.step_replay(-1) }
  if ui.is_pressed(:right, help: "forward") { app.step_replay(1) }
  next = if outcome.verdict is :deduced { "go on" } else { "try a new shelf" }
  if ui.is_pressed(:enter, help: next) { app.move_on() }
}

fn beliefs(round: Round, lines: Size, gift: Gift) {
  clues = round.clues_after(lines)
  for person in round.talk.party.people() {
    detail = gift.detail(person)
    ui.styled_text([
      Run { text: person.title, style: accent },
      Run { text: ", knowing {wording.detail(detail)}:", style: dim },
    ])
    ui.text(wording.belief(clues.candidates(detail)), style: Style { bold: clues.knows(detail) })
  }
}

fn ask(app: App, request: Request) {
  ui.label(wording.question_text(request, app.took_hint), style: alert)
}

fn bottom_rows(app: App) {
  if app.question.pending is some(request) {
    ui.label(commentary(app))
    return ask(app, request)
  }

  if not app.notice.is_empty() { return ui.text(app.notice, style: Style { color: :yellow }) }
  ui.label(commentary(app))
  ui.label(prompt(app), style: bold)
}

fn commentary(app: App) -> Text {
  if not app.shows_deductions() { return wording.pencil_commentary }
  if app.lines_shown() > 0 { return wording.effect(app.round, app.lines_shown()) }
  if app.phase is :replay(_, _) { wording.replay_commentary } else { wording.guided_commentary }
}

fn prompt(app: App) -> Text {
  match app.phase {
    :replay(_, _) => wording.replay_prompt
    :naming(_) => wording.naming_prompt
    :finished => panic("the finale has no prompt")
    :talking => wording.talking_prompt(app.round)
  }
}
