// The path of a marker over the deck's edge.
import ./slices { Marker, columns }

pub const max_cards = 72

// The nib is a chisel, one card thin, that reaches this many columns to each side of its middle.
pub const nib_reach = 2

pub type Column = Int where 0 <= it < columns
pub type Card = Int where 0 <= it < max_cards

pub data Cell { column: Column, card: Card }

// The path has each cell that the middle of the nib passed over. Each costs one drop of ink.
pub data Stroke { marker: Marker, path: List<Cell> }

// The fewest moves from one cell to another, where a move may be diagonal.
spec fn distance(a: Cell, b: Cell) -> Int {
  max((a.column - b.column).abs(), (a.card - b.card).abs())
}

pub spec fn has_no_gaps(path: [Cell]) -> Bool {
  every i in 1..path.size { distance(path[i - 1], path[i]) <= 1 }
}

pub fn Stroke.ruled(marker: Marker, from: Cell, to: Cell) -> Stroke {
  claim never panics
  claim result.marker == marker
  claim result.path.first() == from and result.path.last() == to and has_no_gaps(result.path)

  // It takes no more ink than it has to, and marks no card beyond its ends.
  claim result.path.size == distance(from, to) + 1
  claim every cell in result.path {
    min(from.card, to.card) <= cell.card <= max(from.card, to.card)
  }

  Stroke { marker, path: line(from, to) }
}

// Goes on by hand to another cell.
pub fn Stroke.drag_to(edit self, to: Cell) {
  claim never panics
  claim @marker == old @marker
  claim if old @path.size > 0 { @path.first() == (old @path).first() and @path.last() == to }
  claim if has_no_gaps(old @path) { has_no_gaps(@path) }

  way = line(@path.last() else to, to)
  for done, cell in way[1..] {
    invariant if old @path.size > 0 {
      @path.first() == (old @path).first() and @path.last() == way[done]
    }

    // A hand makes a diagonal out of little corners. Cutting them keeps it as cheap as a ruler.
    if @path.size >= 2 and are_diagonal(@path[@path.size - 2], cell) { _ = @path.pop() }
    @path.push(cell)
  }
}

pub fn Stroke.start(self) -> Cell { @path[0] }
pub fn Stroke.end(self) -> Cell { @path[@path.size - 1] }

pub fn Stroke.covers(self, cell: Cell) -> Bool {
  @path.any(dab => dab.card == cell.card and (dab.column - cell.column).abs() <= nib_reach)
}

fn are_diagonal(a: Cell, b: Cell) -> Bool {
  (a.column - b.column).abs() == 1 and (a.card - b.card).abs() == 1
}

fn line(from: Cell, to: Cell) -> List<Cell> {
  claim result.first() == from and result.last() == to and has_no_gaps(result)

  steps = max((to.column - from.column).abs(), (to.card - from.card).abs())
  if steps == 0 { return [from] }
  proof moves_by_one(from.column, to.column, steps)
  proof moves_by_one(from.card, to.card, steps)
  List.filled_by(steps + 1, step => Cell {
    column: between(from.column, to.column, step, steps),
    card: between(from.card, to.card, step, steps),
  })
}

// Halves are rounded up, so that a line is the same whichever end it's drawn from.
fn between(from: Int, to: Int, step: Int, steps: Int) -> Int {
  from + (2 * (to - from) * step + steps).floor_div(2 * steps)
}

proof fn moves_by_one(from: Card, to: Card, steps: Card) {
  require (to - from).abs() <= steps
  claim every step in 1..=steps {
    (between(from, to, step - 1, steps) - between(from, to, step, steps)).abs() <= 1
  }
}
