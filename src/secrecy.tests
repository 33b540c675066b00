// The screen doesn't give the gift away. These tests play one shelf once for each gift of the
// player's color, side by side, and compare the games for as long as they've had the same lines.
import random
import extra/term_ui as ui
import extra/tui
import ./app { App }
import ./dealer { Level }
import ./driver { Game, down, escape, left, page_down, page_up, right, up }
import ./gifts { Gift }
import ./pencil { Pencil }
import ./round { Round }
import ./talk { Talk }

type Worlds { games: List<Game> }

fn Worlds.new(dealt: App) -> Worlds {
  opening = dealt.round.talk
  games = opening.clues.candidates(dealt.round.player_detail()).map(gift => Game {
    app: App { ..dealt, round: Round.new(opening, gift), rules_page: none },
    session: ui.Session.new((80, 24)),
  })

  var worlds = Worlds { games }
  worlds.compare()
  worlds
}

// All that a player can notice, including styles, which keys work and how long a reply takes.
data Appearance {
  runs: List<List<tui.Run>>,
  cursor: (Int, Int)?,
  events: List<tui.Event>,
  pause: Duration?,
}

fn appearance(edit game: Game) -> Appearance {
  frame = game.frame()
  Appearance {
    runs: frame.runs(),
    cursor: frame.cursor,
    events: game.session.active_events(),
    pause: game.session.next_timeout(),
  }
}

// Where a reply has told the games apart, this goes on with the largest group that it hasn't.
fn Worlds.compare(edit self) {
  var seen = List<Appearance>()
  for edit game in @games { seen.push(appearance(edit game)) }
  heard = @games.map(game => game.app.round.history.map(spoken => spoken.line))
  for a in 0..seen.size {
    for b in 0..a {
      if heard[a] == heard[b] { expect seen[a] == seen[b] }
    }
  }

  commonest = heard.max_by(lines => heard.count(other => other == lines)) else panic("no games")
  @games.retain(game => game.app.round.history.map(spoken => spoken.line) == commonest)
}

fn Worlds.press(edit self, keys: Str) {
  for edit game in @games { game.session.send_keys(keys, uses_alt: false) }
  @compare()
}

fn Worlds.wait(edit self, time: Duration) {
  for edit game in @games { game.session.advance(time) }
  @compare()
}

fn Worlds.round(self) -> read Round { @games[0].app.round }

// Does all that can be done without speaking or naming a gift.
fn Worlds.fidget(edit self) {
  for keys in [down, right, " ", "h", "h", "q", up, left, page_up, page_down, "?", escape] {
    @press(keys)
  }

  if @games[0].app.is_reading_rules() { @press(escape) }
  for keys in ["\r", "m", "\r", escape] { @press(keys) }
  for index, remark in @round().talk.party.remarks(:player) {
    if @round().refusal(remark) is not none { @press("{index + 1}") }
  }
}

// Lets one line be spoken. The player says as little as they can, to keep the games alike.
fn Worlds.stall(edit self) {
  round = copy @round()
  if round.is_computers_turn() { return @wait(2s) }
  menu = round.talk.party.remarks(:player)
  index = menu.find_max_by(remark => {
    (round.refusal(remark) is none, round.talk.after(remark).clues.possible.size)
  }) else panic("the menu is empty")

  @press("{index + 1}")
}

fn Worlds.play_while_alike(edit self) {
  while @games.size > 1 {
    @fidget()
    if @round().talk.is_over() { return }
    @stall()
  }
}

test "gifts that the talk hasn't told apart give the same screen, after each line and each key" {
  set_time_limit(120s)
  var worlds = Worlds.new(App.new(each(Level.all), each(0..3)))
  worlds.play_while_alike()
}

test "a gift that no line can settle stays hidden to the end" {
  set_time_limit(120s)
  level = each(Level.all)
  shelf = [
    Gift { item: :kite, color: :red, price: :five, wrapping: :dots },
    Gift { item: :mug, color: :red, price: :ten, wrapping: :trees },
    Gift { item: :vase, color: :blue, price: :five, wrapping: :trees },
    Gift { item: :hat, color: :blue, price: :ten, wrapping: :dots },
    Gift { item: :lamp, color: :purple, price: :twenty, wrapping: :checks },
  ]
  round = Round.new(Talk.new(level.party, shelf, level.turns), shelf[0])
  var worlds = Worlds.new(App {
    rng: random.new(0),
    level,
    round,
    pencil: Pencil { at: shelf[0] },
    scores: [],
  })

  worlds.play_while_alike()
  expect worlds.games.size == 2 and worlds.round().talk.is_over()
}

test "no keys tell apart two gifts that the talk hasn't" (
  level: Level,
  seed: u8,
  is_tall: Bool,
  choices: [u8; 20],
) {
  set_time_limit(120s)
  var worlds = Worlds.new(App.new(level, Int(seed)))
  for edit game in worlds.games {
    game.session.resize((80, if is_tall { 32 } else { 24 }))
  }

  for choice in choices {
    events =
      worlds.games[0].session.active_events().filter(event => event is not :key(:char('q'), _))
    for edit game in worlds.games { game.session.send_event(events[choice % events.size]) }
    worlds.compare()
    worlds.wait(500ms)
  }
}
