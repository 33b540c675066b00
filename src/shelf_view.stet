// Draws the shelf as a grid, with a row for each color and a column for each price.
import extra/term_ui as ui
import extra/tui { Run, Style }
import ./gifts { Color, Gift, Price }
import ./round { Round }
import ./wording

// How a gift is marked. The tag follows its name, so that no mark depends on a style.
pub data Mark { is_out: Bool = false, is_highlighted: Bool = false, tag: Text = "" }

const heading_width = 9

table ink(color: Color) -> tui.Color {
  :red    => :red
  :yellow => :yellow
  :green  => :green
  :blue   => :numbered(33)
  :purple => :magenta
}

pub fn show(round: Round, row_gap: Size, mark: fn(Gift) -> Mark) {
  prices = Price.all.filter(price => round.shelf.any(gift => gift.price == price))
  ui.panel("The shelf", gap: row_gap, () => {
    ui.row(() => {
      ui.label("", width: :fixed(heading_width))
      for price in prices {
        ui.label(" {wording.detail(:price(price))}", style: Style { bold: true }, width: :fill)
      }
    })

    for color in Color.all {
      if round.shelf.any(gift => gift.color == color) { color_row(round, color, prices, mark) }
    }
  })
}

fn color_row(round: Round, color: Color, prices: [Price], mark: fn(Gift) -> Mark) {
  is_players = round.player_detail() == :color(color)
  style = Style { color: ink(color), bold: is_players }
  pointer = if is_players { "▸" } else { " " }
  ui.row(() => {
    ui.label("{pointer} {color.name}", style: style, width: :fixed(heading_width))
    for price in prices {
      runs: List<Run> = match round.shelf.first_where(
        gift => gift.color == color and gift.price == price
      ) {
        some(gift) => gift_runs(round, gift, style, mark(gift))
        none => [Run { text: " ·", style: Style { dim: true } }]
      }

      ui.styled_text(runs, wraps: false, width: :fill)
    }
  })
}

fn gift_runs(round: Round, gift: Gift, row_style: Style, mark: Mark) -> List<Run> {
  symbol = if round.talk.party.has_cousin { "{gift.wrapping.symbol} " } else { "" }
  style = if mark.is_out { Style { dim: true } } else { row_style }
  [
    Run { text: " " },
    Run {
      text: "{symbol}{gift.item.name}",
      style: Style { ..style, strike: mark.is_out, reverse: mark.is_highlighted },
    },
    Run { text: " {mark.tag}", style },
  ]
}
