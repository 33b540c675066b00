// Draws a round: the header, the shelf, the conversation with a panel beside it, and the two rows
// at the bottom.
import extra/term_ui as ui
import extra/tui { Run, Style }
import ./app { App }
import ./gifts { Gift }
import ./keys
import ./logic { Line }
import ./pages
import ./question { Request }
import ./round { Outcome, Round }
import ./shelf_view { Mark }
import ./wording

const side_width = 35

const bold = Style { bold: true }
const dim = Style { dim: true }
const accent = Style { color: :cyan, bold: true }
const alert = Style { color: :yellow, bold: true }

// Only the name box changes the state, since its widget takes the keys that are typed into it.
pub fn show(edit app: App) {
  ui.with_size((_, rows) => {
    header(app)
    shelf_view.show(app.round, if rows >= 32 { 1 } else { 0 }, gift => mark(app, gift))
    ui.row(height: :fill, () => {
      conversation(app)
      match app.phase {
        :talking => remark_menu(app)
        :naming(_) => name_input(edit app)
        :replay(outcome, _) => replay_panel(app, outcome)
        :finished => panic("the finale has no round to show")
      }
    })

    ui.column(height: :fixed(2), padding: (1, 0), () => bottom_rows(app))
  })
}

fn header(app: App) {
  ui.row(gap: 2, padding: (1, 0), () => {
    ui.label("What Does Your Twin Know", style: accent)
    ui.spacer()
    ui.label("Round {app.level.number()}: {app.level.title}")
    ui.label(pages.stars(app.stars()), style: Style { color: :yellow })
  })

  if app.phase is :replay(outcome, _) {
    style = Style { color: if outcome.verdict is :deduced { :green } else { :yellow }, bold: true }
    return ui.label(" {wording.verdict(outcome)}", style: style)
  }

  ui.styled_text(
    [
      Run { text: " {wording.what_you_know(app.round.player_detail())}", style: bold },
      Run { text: " {wording.what_others_know(app.level.party)}" },
    ],
    wraps: false,
  )

  // These shelves have a color fewer than round 6's, which leaves room for the row.
  if app.level.party is :surprise {
    ui.label(" {wording.surprise_reminder}", style: Style { color: :yellow })
  }
}

fn mark(app: App, gift: Gift) -> Mark {
  // The game's crosses are exactly those that follow from the lines on the screen.
  claim if app.shows_deductions()
      and app.round.shelf.has(gift)
      and app.lines_shown() <= app.round.history.size {
    result.is_out == not app.round.clues_after(app.lines_shown()).possible.has(gift)
  }

  if not app.shows_deductions() {
    is_out = app.pencil.crossed.has(gift)
    return Mark {
      is_out,
      is_highlighted: gift == app.pencil.at,
      tag: if is_out { "×" } else { "" },
    }
  }

  if app.round.line_against(gift) is some(number) and number <= app.lines_shown() {
    return Mark { is_out: true, is_highlighted: number == app.lines_shown(), tag: "×{number}" }
  }

  Mark { tag: if app.phase is :replay(outcome, _) and gift == outcome.gift { "✓" } else { "" } }
}

pub fn conversation(app: App) {
  round = app.round
  ui.panel("The conversation", width: :fill, () => {
    if app.lines_shown() == 0 { return ui.label(" {wording.nobody_has_spoken}", style: dim) }

    // A list with a new name starts at its end, so each line and each replay step comes into sight.
    name = "{app.lines_shown()} lines"
    ui.scroll_list(name, app.lines_shown(), follows_end: true, takes_focus: false, index => {
      line = round.history[index].line
      ui.styled_text([
        Run { text: "{index + 1} ".pad_start(3), style: dim },
        Run { text: line.speaker.title.pad_end(7), style: accent },
        Run { text: wording.sentence(round.talk.party, line) },
      ])
      if app.shows_deductions() {
        ruled_out(round, index + 1)
        warning(round.warning_for(index + 1))
      }
    })
  })
}

fn ruled_out(round: Round, number: Int) {
  gone = round.ruled_out_by(number)
  ui.row(() => {
    ui.label("× ", style: dim, align: :right, width: :fixed(12))
    ui.text(if gone.is_empty() { "nothing" } else { wording.names(gone) }, style: dim, width: :fill)
  })
}

// This is indented less than the crosses, so that any two names fit on its row.
fn warning(exposed: [Gift]) {
  if exposed.is_empty() { return }
  ui.row(() => {
    ui.label("! ", style: alert, align: :right, width: :fixed(5))
    ui.text(wording.warning(exposed), style: alert, width: :fill)
  })
}

fn remark_menu(app: App) {
  talk = app.round.talk
  turn = app.level.turns - talk.turns_left + 1
  title = if talk.is_over() { "No turns left" } else { "Turn {turn} of {app.level.turns}" }
  ui.panel(title, width: :fixed(side_width), () => {
    for index, remark in talk.party.remarks(:player) {
      key = keys.remark_key(index)
      is_open = app.round.is_players_turn() and talk.clues.makes_sense(remark)
      ui.styled_text(
        [
          Run { text: " {key} ", style: if is_open { accent } else { dim } },
          Run {
            text: wording.sentence(talk.party, Line { speaker: :player, remark }),
            style: Style { dim: not is_open },
          },
        ],
        wraps: false,
      )
    }
  })
}

fn name_input(edit app: App) {
  ui.panel("Name the gift", width: :fixed(side_width), gap: 1, padding: (1, 0), () => {
    ui.text(wording.how_to_name)
    if edit app.phase is :naming(typed)
        and ui.text_input("name", edit typed, placeholder: "its name") {
      app.name_gift(copy typed)
    }
  })
}

fn replay_panel(app: App, outcome: Outcome) {
  lines = app.lines_shown()
  moment = if lines == 0 {
    "at the start"
  } else {
    "after line {lines} of {app.round.history.size}"
  }

  ui.panel("Replay: {moment}", width: :fixed(side_width), padding: (1, 0), () => {
    // With the focus, this would take Page Up and Page Down from the conversation.
    ui.scroll(keys.beliefs_panel, takes_focus: false, () => beliefs(app.round, lines, outcome.gift))
  })
}

fn beliefs(round: Round, lines: Size, gift: Gift) {
  clues = round.clues_after(lines)
  for person in round.talk.party.people() {
    detail = gift.detail(person)
    ui.styled_text([
      Run { text: person.title, style: accent },
      Run { text: ", knowing {wording.detail(detail)}:", style: dim },
    ])
    ui.text(wording.belief(clues.candidates(detail)), style: Style { bold: clues.knows(detail) })
  }
}

pub fn ask(app: App, request: Request) {
  ui.label(wording.question_text(request, app.took_hint), style: alert)
}

fn bottom_rows(app: App) {
  if app.question.pending is some(request) {
    ui.label(commentary(app))
    return ask(app, request)
  }

  if not app.notice.is_empty() { return ui.text(app.notice, style: Style { color: :yellow }) }
  ui.label(commentary(app))
  ui.label(prompt(app), style: bold)
}

fn commentary(app: App) -> Text {
  if not app.shows_deductions() { return wording.pencil_commentary }
  if app.lines_shown() > 0 { return wording.effect(app.round, app.lines_shown()) }
  if app.phase is :replay(_, _) { wording.replay_commentary } else { wording.guided_commentary }
}

fn prompt(app: App) -> Text {
  match app.phase {
    :replay(_, _) => wording.replay_prompt
    :naming(_) => wording.naming_prompt
    :finished => panic("the finale has no prompt")
    :talking => wording.talking_prompt(app.round)
  }
}
