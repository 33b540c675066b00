// Chooses the screen, and puts it together with the keys and the timers.
import extra/term_ui as ui
import extra/tui { Run, Style }
import ./app { App }
import ./keys
import ./pages
import ./round_view
import ./timers

// The smallest window that shows round 6's whole shelf and every remark.
const min_columns = 80
const min_rows = 23

// This runs again after every key or timer, so it changes the state only inside handlers.
pub fn show(edit app: App) {
  ui.with_size((columns, rows) => {
    fits = columns >= min_columns and rows >= min_rows
    keys.filter(edit app, fits)
    if not fits {
      pages.too_small(needed: (min_columns, min_rows), actual: (columns, rows))
    }

    visible_if(fits, () => {
      current_screen(edit app)
      keys.handle(edit app)
      footer(app)
    })

    if fits { timers.run(edit app) }
  })
}

// A widget that isn't drawn forgets its cursor and its scrolling, so this draws it with no height.
fn visible_if(is_visible: Bool, content: fn()) {
  ui.column(height: if is_visible { :fill } else { :fixed(0) }, content)
}

fn current_screen(edit app: App) {
  if app.rules_page is some(page) {
    match page {
      :basics => pages.rules()
      :surprise => pages.surprise_rules()
    }

    return visible_if(false, () => round_view.conversation(app))
  }

  if app.phase is :finished { pages.finale(app.scores) } else { round_view.show(edit app) }
}

fn footer(app: App) {
  ui.row(() => {
    ui.label(" ")

    // These two pages have no bottom rows to ask in.
    if (app.is_reading_rules() or app.phase is :finished)
        and app.question.pending is some(request) {
      return round_view.ask(app, request)
    }

    // With an entry each in the key help, these two wouldn't fit in the row.
    if app.phase is :replay(_, _) and not app.is_reading_rules() {
      more = Run { text: " more  ", style: Style { dim: true } }
      ui.styled_text([Run { text: "up/down" }, more], wraps: false)
    }

    ui.key_help()
  })
}
