// What happens as time passes. A timer that isn't called is dropped, so it starts again in full.
import extra/term_ui as ui
import ./app { App }

// This pause lets the player see what each line does to the shelf.
const thinking_time = 1500ms

// A question lapses this long after the key that last asked it.
const question_time = 5s

pub fn run(edit app: App) {
  reply_timer(edit app)
  app.enter_guard.run_timers(app.phase is :replay(_, _), (name, delay) => ui.after(name, delay))
  question_timer(edit app)
}

fn reply_timer(edit app: App) {
  if app.is_reading_rules() or app.phase is not :talking { return }
  if app.round.is_computers_turn() and ui.after("reply {app.round.history.size}", thinking_time) {
    app.hear_reply()
  }
}

fn question_timer(edit app: App) {
  if app.question.pending is not none
      and ui.after("question {app.question.times_asked}", question_time) {
    app.question.lapse()
  }
}
