// The path of a marker over the deck's edge.
import ./slices { Marker, columns }

pub const max_cards = 72

// The nib is a chisel, one card thin, that reaches this many columns to each side of its middle.
pub const nib_reach = 2

pub type Column = Int where 0 <= it < columns
pub type Card = Int where 0 <= it < max_cards

pub data Cell { column: Column, card: Card }

// The path has each cell that the middle of the nib passed over. Each costs one drop of ink.
pub data Stroke { marker: Marker, path: List<Cell> }

pub fn Stroke.ruled(marker: Marker, from: Cell, to: Cell) -> Stroke {
  Stroke { marker, path: line(from, to) }
}

// Goes on by hand to another cell.
pub fn Stroke.drag_to(edit self, to: Cell) {
  from = @path.last() else to
  for cell in line(from, to)[1..] {
    // A hand makes a diagonal out of little corners. Cutting them keeps it as cheap as a ruler.
    if @path.size >= 2 and are_diagonal(@path[@path.size - 2], cell) { _ = @path.pop() }
    @path.push(cell)
  }
}

pub fn Stroke.covers(self, cell: Cell) -> Bool {
  @path.any(dab => dab.card == cell.card and (dab.column - cell.column).abs() <= nib_reach)
}

fn are_diagonal(a: Cell, b: Cell) -> Bool {
  (a.column - b.column).abs() == 1 and (a.card - b.card).abs() == 1
}

fn line(from: Cell, to: Cell) -> List<Cell> {
  steps = max((to.column - from.column).abs(), (to.card - from.card).abs())
  if steps == 0 { return [from] }
  List.filled_by(steps + 1, step => Cell {
    column: between(from.column, to.column, step, steps),
    card: between(from.card, to.card, step, steps),
  })
}

// Halves are rounded up, so that a line is the same whichever end it's drawn from.
fn between(from: Int, to: Int, step: Int, steps: Int) -> Int {
  from + (2 * (to - from) * step + steps).floor_div(2 * steps)
}
