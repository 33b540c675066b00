// Reads the screen as a player does. It uses none of the code that draws or words the screen, so a
// slip in that code can't hide here too.
import extra/tui { Frame, Style }
import ./english
import ./gifts { Color, Gift, Item, Person, Price, Wrapping }

// A gift as it's drawn: its row gives its color, and the heading above it gives its price.
pub data Drawn { gift: Gift, tag: Text, style: Style }

pub const prices: [Str; 5] = ["$5", "$10", "$15", "$20", "$25"]
pub const wrappings: [Str; 4] = ["●", "▲", "■", "♥"]

fn price(text: Str) -> Price {
  Price.all[prices.find(text) else panic("{text} isn't a price")]
}

fn wrapping(symbol: Str) -> Wrapping? { Wrapping.all[try wrappings.find(symbol)] }

fn color(name: Str) -> Color { Color.from_name(name) else panic("{name} isn't a color") }

data Cell { char: Char, style: Style }

fn text_of(cells: [Cell]) -> Text {
  var text = ""
  for cell in cells { text.push_char(cell.char) }
  text.trim()
}

// Returns the rows inside the first panel, without its border and without blank ones.
fn shelf_rows(frame: Frame) -> List<List<Cell>> {
  var rows = List<List<Cell>>()
  for runs in frame.runs() {
    cells = runs.flat_map(run => run.text.char_list().map(char => Cell { char, style: run.style }))
    if cells.first()?.char == '╰' { break }
    if cells.first()?.char != '│' { continue }
    inside = cells[1..cells.size - 1]
    if not text_of(inside).is_empty() { rows.push(copy inside) }
  }

  rows
}

// A gift that's drawn with no wrapping is read as having the default one.
pub fn shelf(frame: Frame) -> List<Drawn> {
  rows = shelf_rows(frame)
  headings = rows[0]
  var edges = List<Int>()
  for column, cell in headings {
    if cell.char == '$' { edges.push(column) }
  }

  edges.push(headings.size)

  var drawn = List<Drawn>()
  for row in rows[1..] {
    row_color = color(text_of(row[1..edges[0]]))
    for index in 1..edges.size {
      (start, end) = (edges[index - 1], edges[index])
      text = text_of(row[start..end])
      if text == "·" { continue }
      words = text.words().list()
      paper = wrapping(words[0])
      rest = if paper is none { words[..] } else { words[1..] }
      gift = Gift {
        item: Item.from_name(rest[0]) else panic("{text} isn't a gift"),
        color: row_color,
        price: price(text_of(headings[start..end])),
        wrapping: paper else :dots,
      }

      drawn.push(Drawn { gift, tag: rest[1..].join(" "), style: row[start].style })
    }
  }

  drawn
}

// Returns the rows of the shelf that have a pointer.
pub fn pointed_colors(frame: Frame) -> List<Color> {
  shelf_rows(frame)
    .filter(row => row[0].char == '▸')
    .map(row => color(text_of(row[1..]).cut(' ').0))
}

// Returns the color in the header's "You know it's red."
pub fn own_color(frame: Frame) -> Color {
  screen = frame.text()
  rest = screen.lines()[1].strip_prefix(" You know it's ") else panic("the header gives no color")
  color(rest.cut('.').0)
}

type Side = left | right

// Returns the rows inside one of the two panels below the shelf, without blank ones or a scroll
// bar.
fn panel_rows(frame: Frame, side: Side) -> List<Text> {
  screen = frame.text()
  screen.lines()
    .filter(row => row.contains("││"))
    .map(row => {
      cells = row.split_text("│").list()
      inside = cells[if side is :left { 1 } else { 3 }].replace("┃", "")
      "{inside.trim()}"
    })
    .filter(row => not row.is_empty())
}

// A line of the conversation, and what's written under it.
pub data Said {
  number: Int,
  speaker: Person,
  sentence: Text,
  ruled_out: Text = "",
  warning: Text = "",
}

pub fn conversation(frame: Frame) -> List<Said> {
  var lines = List<Said>()
  for row in panel_rows(frame, :left) {
    words = row.words().list()
    if words[0].to_int() is some(number) {
      lines.push(Said { number, speaker: english.person(words[1]), sentence: words[2..].join(" ") })
    } else if edit lines.last() is some(said) {
      if row.starts_with("! ") or not said.warning.is_empty() {
        said.warning = row.strip_prefix("! ") else "{said.warning} {row}"
      } else {
        said.ruled_out = row.strip_prefix("× ") else "{said.ruled_out} {row}"
      }
    }
  }

  lines
}

pub data Offer { key: Text, sentence: Text }

pub fn menu(frame: Frame) -> List<Offer> {
  panel_rows(frame, :right).map(row => Offer { key: row[..1], sentence: row[2..] })
}

// Returns the menu's keys that are lit up. No other number on the screen is cyan.
pub fn lit_keys(frame: Frame) -> List<Int> {
  frame.runs()
    .flat_map(row => row.filter(run => run.style.color is :cyan))
    .filter_map(run => run.text.trim().to_int())
}

// Returns the words in the panel on the right, without its line breaks.
pub fn side_text(frame: Frame) -> Text { panel_rows(frame, :right).join(" ") }

// Returns the first row below the panels, which gives the reason for a line.
pub fn commentary(frame: Frame) -> Text {
  screen = frame.text()
  screen.lines()[frame.rows - 3].trim()
}

// Returns the second row below the panels, which says what to do next.
pub fn prompt(frame: Frame) -> Text {
  screen = frame.text()
  screen.lines()[frame.rows - 2].trim()
}

// A notice has both of the rows below the panels.
pub fn notice(frame: Frame) -> Text {
  screen = frame.text()
  text = screen.lines()[frame.rows - 3..frame.rows - 1].map(row => row.trim()).join(" ")
  text.trim()
}
