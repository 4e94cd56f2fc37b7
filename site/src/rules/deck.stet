// A deck of cards, and how a drawing on its edge is cut into their slices.
import ./coffee { Stain }
import ./slices { Slice, Spot, columns }
import ./strokes { Cell, Stroke, nib_reach }

spec fn undrawn(stains: [Stain], column: Size, card: Size) -> Spot {
  if any stain in stains { stain.hides(column, card) } { :coffee } else { :bare }
}

// The slices of a deck that nobody has drawn on yet.
pub fn stained(cards: Size, stains: [Stain]) -> List<Slice> {
  claim result.size == cards
  claim every card in 0..cards {
    every column in 0..columns { result[card][column] == undrawn(stains, column, card) }
  }

  bare: Slice = [:bare; columns]
  var deck = List.filled(cards, bare)
  for card in 0..cards {
    invariant every row in 0..cards {
      every column in 0..columns {
        deck[row][column] == if row < card { undrawn(stains, column, row) } else { :bare }
      }
    }

    for column in 0..columns {
      invariant every other in 0..columns {
        deck[card][other] == if other < column { undrawn(stains, other, card) } else { :bare }
      }

      if stains.any(stain => stain.hides(column, card)) { deck[card][column] = :coffee }
    }
  }

  deck
}

spec fn passes_over(path: [Cell], column: Int, card: Int) -> Bool {
  any cell in path {
    cell.card == card and cell.column - 2 <= column <= cell.column + 2
  }
}

// What one spot shows: its coffee, or else the last line to pass over it, or else what it had.
spec fn shown(before: Spot, lines: [Stroke], column: Int, card: Int) -> Spot {
  claim (result == :coffee) == (before == :coffee)

  last = lines.last() else return before
  if before != :coffee and passes_over(last.path, column, card) { return :ink(last.marker) }
  shown(before, lines[..lines.size - 1], column, card)
}

// A later line covers an earlier one, and no line shows through coffee.
pub fn marked(take deck: List<Slice>, lines: [Stroke]) -> List<Slice> {
  claim never panics
  claim result.size == old deck.size
  claim every card in 0..result.size {
    every column in 0..columns {
      result[card][column] == shown((old deck)[card][column], lines, column, card)
    }
  }

  // No line is paid for and lost: all that it passes over has ink or coffee.
  claim every stroke in lines {
    every cell in stroke.path {
      if cell.card < result.size { result[cell.card][cell.column] != :bare }
    }
  }

  for drawn, stroke in lines {
    // The deck shows the lines that have been drawn so far.
    invariant every card in 0..deck.size {
      every column in 0..columns {
        deck[card][column] == shown((old deck)[card][column], lines[..drawn], column, card)
      }
    }

    spec before = deck
    for touched, cell in stroke.path {
      invariant every card in 0..deck.size {
        every column in 0..columns {
          is_inked =
            before[card][column] != :coffee and passes_over(stroke.path[..touched], column, card)
          deck[card][column] == if is_inked { :ink(stroke.marker) } else { before[card][column] }
        }
      }

      if cell.card < deck.size { dab(edit deck[cell.card], cell.column, stroke.marker) }
    }
  }

  deck
}

fn dab(edit slice: Slice, middle: strokes.Column, marker: slices.Marker) {
  claim every column in 0..columns {
    is_inked = (column - middle).abs() <= nib_reach and (old slice)[column] != :coffee
    slice[column] == if is_inked { :ink(marker) } else { (old slice)[column] }
  }

  for column in max(0, middle - nib_reach)..min(columns, middle + nib_reach + 1) {
    if slice[column] != :coffee { slice[column] = :ink(marker) }
  }
}

// The eraser finds a line just where that line leaves ink on a clean deck.
pub proof fn ink_can_be_erased(stroke: Stroke, cell: Cell) {
  claim stroke.covers(cell) == (shown(:bare, [stroke], cell.column, cell.card) != :bare)
}

// A card that's above or below a ruled line is left as it was.
pub proof fn ruled_line_spares(
  blank: [Slice],
  marker: slices.Marker,
  from: Cell,
  to: Cell,
  card: Size,
) {
  require card < blank.size and (card < min(from.card, to.card) or card > max(from.card, to.card))
  claim if Stroke.ruled(marker, from, to) returns line and marked(blank, [line]) returns deck {
    deck[card] == blank[card]
  }
}
