// The shapes that coffee leaves on a deck's edge.

// It's centered on a column and a card, and reaches `across` columns and `down` cards each way.
pub data Oval { column: Int, card: Int, across: Int, down: Int }

pub type Stain = blot(Oval) | ring(Oval)

pub fn blot(column: Int, card: Int, across: Int, down: Int) -> Stain {
  :blot(Oval { column, card, across, down })
}

// The mark of a mug's foot.
pub fn ring(column: Int, card: Int, across: Int, down: Int) -> Stain {
  :ring(Oval { column, card, across, down })
}

pub fn Stain.hides(self, column: Int, card: Int) -> Bool {
  match self {
    :blot(oval) => oval.has(column, card)
    :ring(oval) => {
      hole = Oval { ..oval, across: oval.across - 2, down: oval.down - 3 }
      oval.has(column, card) and not hole.has(column, card)
    }
  }
}

// This keeps to whole numbers, so that every browser stains the same spots.
fn Oval.has(self, column: Int, card: Int) -> Bool {
  (width, height) = (2 * @across + 1, 2 * @down + 1)
  (x, y) = (2 * (column - @column) * height, 2 * (card - @card) * width)
  x * x + y * y <= (width * height).pow(2)
}
