// twin [--round N] [--seed N]
//
// Plays What Does Your Twin Know on the terminal.
import cli
import io
import screen_io { ScreenIo }
import terminal
import extra/term_ui as ui
import ./app { App }
import ./dealer { Level }
import ./round { Round }
import ./round_view
import ./view

// Round.name_gift returns the real gift. It's reached only by typing a name, which ends the round.
claim never uses Round.name_gift except [App.name_gift]
claim never uses App.name_gift except [round_view.name_input]

// Every round that's played comes from the dealer, which has checked that it can be solved.
claim never uses Round.new except [dealer.deal]

type RoundNumber = Int where 1 <= it <= Level.all.size, "must be from 1 to 8"

// Work out which gift it is, from what your twin doesn't know.
data Options {
  round: RoundNumber = 1,  // start at this round
  seed: Int?,              // deal the same shelves every time
}

Options is cli.Cli

// How long the program has to finish after a signal such as SIGTERM.
const time_to_stop = 5s

// Takes over the terminal, runs the view until it ends, and then puts the terminal back.
fn run_on_screen(edit app: App) -> ui.Ending {
  (ending, received) = terminal.full_screen(time_to_stop, screen => with ScreenIo = screen.io() {
    ui.run(edit app, (edit draft, edit provider) => with ui.View = edit provider {
      view.show(edit draft)
    })
  })

  // If a signal stopped the program, it exits by that signal once main has returned.
  if received is some(signal) { Signals.exit_with_signal(signal) }
  ending
}

fn main() -> u8 {
  options = cli.read<Options>("twin") catch e { return cli.report(e) }
  var app = App.new(Level.all[options.round - 1], options.seed else Random.below(Int.max_value()))
  ending = run_on_screen(edit app) catch e {
    return io.report(1, "twin: can't use the terminal: {e}")
  }

  match ending {
    :quit => 0
    :interrupted => 130  // as a shell reports Ctrl-C
  }
}
