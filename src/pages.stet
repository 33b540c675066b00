// The screens that are only read: the rules, the final score, and the request for a larger window.
import extra/term_ui as ui
import extra/tui { Style }
import ./app { Score, max_stars }

const heading = Style { color: :cyan, bold: true }

const story = "One gift on the shop's shelf is for you. You've been told its color, and your twin "
  + "its price. Neither of you may say what you were told, but you can talk about what you know, "
  + "and nobody ever lies. You may reason from what a remark says, but not from why the speaker "
  + "chose it."

const example = """
           $5     $10    $15     You know it's red: the kite or the mug.
  red      kite   mug            Twin: "I don't know."
  blue            hat    vase    At $5, Twin would know. So it's the mug!
  """

const goal = "Pick remarks that rule gifts out, since your twin is listening too. If you do that "
  + "whenever you can, you'll know the gift in time. A round is worth three stars, less one for "
  + "taking hints, and one for trying to say something untrue. A lucky guess doesn't count."

const keys = """
  1 to 8   say something     arrows, Space  cross gifts out
  Enter    name the gift     PgUp, PgDn     scroll the conversation
  h twice  take a hint       Up, Down       scroll the replay's deductions
  q twice  quit              ?              read this again
  """

const surprise_goal = "This time the gift is for Cousin, who has only glimpsed its wrapping, and "
  + "who hears everything. You win only if you work the gift out, and Cousin doesn't know it when "
  + "you name it. Twin is in on it."

const safety = "A remark is safe if, once it's heard, each gift that's left of your color still "
  + "shares its wrapping with another that's left."

const surprise_example = """
          $5      $10      You know it's red: the kite or the mug.
  red     ● kite  ▲ mug    "I don't know." rules out the hat, and leaves
  blue    ▲ hat            the mug as the only ▲. That's unsafe.
  green   ● vase  ● drum   "I'm sure Twin doesn't know." is safe.
  """

const careful_play = "Ruling gifts out is no longer enough. Make a safe remark each turn, one that "
  + "rules a gift out if a safe one can, and name the gift as soon as you know it. That always "
  + "wins. An unsafe remark costs nothing by itself, but Cousin may find out, and the talk goes "
  + "on even then."

pub fn stars(count: Size) -> Text { "★".repeat(count) + "☆".repeat(max_stars - count) }

fn page(title: Str, margin_rows: Size, content: fn()) {
  ui.panel("What Does Your Twin Know", height: :fill, padding: (2, margin_rows), () => {
    ui.scroll(title, () => ui.column(gap: 1, () => {
      ui.label(title, style: heading)
      content()
    }))
  })
}

fn figure(text: Str, style: Style) {
  ui.column(() => {
    for line in text.lines() { ui.label(line, style: style) }
  })
}

pub fn rules() {
  page("How to play", margin_rows: 0, () => {
    ui.text(story)
    figure(example, Style { color: :yellow })
    ui.text(goal)
    figure(keys, Style { color: :cyan })
  })
}

pub fn surprise_rules() {
  page("Keep the surprise from Cousin", margin_rows: 0, () => {
    ui.text(surprise_goal)
    ui.text(safety)
    figure(surprise_example, Style { color: :yellow })
    ui.text(careful_play)
  })
}

pub fn finale(scores: [Score]) {
  page("Every gift is unwrapped, and nobody gave a detail away!", margin_rows: 1, () => {
    ui.column(() => {
      for score in scores {
        ui.row(gap: 2, () => {
          ui.label(stars(score.stars), style: Style { color: :yellow })
          ui.label("Round {score.level.number()}: {score.level.title}", width: :fixed(26))
          ui.label("the {score.gift.color.name} {score.gift.item.name}")
        })
      }
    })

    ui.label("You earned {scores.sum(score => score.stars)} of {scores.size * max_stars} stars.")
  })
}

// The sizes are (columns, rows). It's one paragraph, so that a tiny window shows all that it can.
pub fn too_small(needed: (Size, Size), actual: (Size, Size)) {
  sizes = "It needs {needed.0} by {needed.1}, and is {actual.0} by {actual.1}."
  ui.text("The window is too small. {sizes} Ctrl-C quits.")
}
