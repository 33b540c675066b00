// A window that's too small says so, and holds the game as it was.
import ./dealer { Level }
import ./driver { Game, down, left, page_down, page_up, right, wheel_up }
import ./reader

test "a small window shows only the message, and takes no keys" {
  var game = Game.new(:whole_shop)
  (columns, rows) = each((80, 22), (79, 24), (80, 1))
  message = game.resize(columns, rows)
  expect message.trim()
    == "The window is too small. It needs 80 by 23, and is {columns} by {rows}. Ctrl-C quits."
  expect game.press("1 hhqq") == message and not game.session.has_quit()

  screen = game.resize(80, 23)
  expect reader.shelf(game.frame()).size == 15 and reader.menu(game.frame()).size == 8
  expect screen.contains("Nobody has spoken")
    and screen.contains("★★★")
    and not screen.contains("×")
}

test "Ctrl-C quits from a small window" {
  var game = Game.new(:first_words)
  expect game.resize(20, 5).contains("Ctrl-C")
  _ = game.press("\x03")
  expect game.session.has_quit()
}

test "the twin waits while the window is too small" {
  var game = Game.new(:cousin_visits, 3)
  _ = game.press("1")
  _ = game.resize(80, 15)
  game.session.advance(5s)
  _ = game.frame()
  _ = game.resize(80, 24)
  expect reader.conversation(game.frame()).size == 1
  game.wait_for_reply()
  expect game.press("").contains("2 Twin   I knew you didn't know.")
}

test "every screen gives way to a small window, and comes back as it was" {
  var game = Game.new(:whole_shop)
  match each("rules", "second page", "marks", "name", "replay", "finale") {
    "rules" => _ = game.press("?")
    "second page" => {
      game = Game.new(:the_surprise)
      expect game.press("?\r").contains("Keep the surprise")
    }
    "marks" => _ = game.press("1 ")
    "name" => _ = game.press("\rrob")
    "replay" => _ = game.win()
    else => {
      game = Game.new(:not_a_word)
      _ = game.win()
      expect game.press("\r").contains("You earned")
    }
  }

  before = game.frame().runs()
  expect game.resize(79, 24).starts_with("The window is too small.")
  expect game.frame().cursor is none
  game.session.advance(1m)
  _ = game.press("n?\r1 \x7f\x1b")
  _ = game.resize(80, 24)
  expect game.frame().runs() == before
}

test "the scrolling and the name's cursor outlast a small window" {
  var game = Game.new(:cousin_visits, 3)
  while not game.app.round.talk.is_over() { game.take_careful_turn() }
  end = game.press("\rkte{left}{left}")
  scrolled = game.press(page_up)
  expect scrolled != end
  (columns, rows) = each((80, 15), (79, 60), (10, 30), (0, 0))
  _ = game.resize(columns, rows)
  _ = game.press(page_down)
  expect game.resize(80, 24) == scrolled
  _ = game.press("i")
  expect game.app.phase == :naming("kite")
}

test "the replay keeps its place through a small window, whatever the wheel does meanwhile" {
  set_time_limit(120s)
  var game = Game.at_80_by_23(:whole_shop, 758)
  while not game.app.round.talk.is_over() { game.take_careful_turn() }
  for keys in ["\rclock\r{down}", right.repeat(12), wheel_up, wheel_up, page_up] {
    before = game.press("")
    moved = game.press(keys)
    expect moved != before
    _ = game.resize(80, 22)
    _ = game.press(wheel_up)
    expect game.resize(80, 23) == moved
  }
}

test "a window that's large enough shows the whole shelf and every remark, on every turn" {
  set_time_limit(120s)
  var game = Game.new(each(Level.all))
  items = game.app.round.shelf.map(gift => gift.item)
  while not game.app.round.talk.is_over() {
    // The shelf spreads out from 32 rows.
    for (columns, rows) in [(80, 23), (81, 23), (80, 31), (80, 32), (200, 23)] {
      expect not game.resize(columns, rows).contains("…")
      expect reader.shelf(game.frame()).map(drawn => drawn.gift.item) == items
      expect reader.menu(game.frame()).size == if game.app.level.number() < 4 { 6 } else { 8 }
    }

    game.take_careful_turn()
  }
}
