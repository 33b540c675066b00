// The player's own marks on the shelf. They're notes, and have no effect on the round.
import ./gifts { Gift }

pub type Direction = left | right | up | down

pub data Pencil { at: Gift, crossed: List<Gift> = [] }

pub fn Pencil.toggle(edit self) {
  match @crossed.find(@at) {
    some(index) => _ = @crossed.remove(index)
    none => @crossed.push(@at)
  }
}

// Returns how many rows down and how many columns right `to` is from `from`.
fn offset(from: Gift, to: Gift) -> (Int, Int) {
  (Int(to.color) - Int(from.color), Int(to.price) - Int(from.price))
}

// Moves to the nearest gift in that direction, if there is one.
pub fn Pencil.move(edit self, shelf: [Gift], direction: Direction) {
  ahead = shelf.filter(gift => {
    (rows, columns) = offset(@at, gift)
    match direction {
      :left => rows == 0 and columns < 0
      :right => rows == 0 and columns > 0
      :up => rows < 0
      :down => rows > 0
    }
  })

  @at = ahead.min_by(gift => {
    (rows, columns) = offset(@at, gift)
    (rows.abs(), columns.abs())
  }) else return
}
