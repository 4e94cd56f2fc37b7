// A deck of cards, and how a drawing on its edge is cut into their slices.
import ./coffee { Stain }
import ./slices { Slice, columns }
import ./strokes { Stroke, nib_reach }

// The slices of a deck that nobody has drawn on yet.
pub fn stained(cards: Size, stains: [Stain]) -> List<Slice> {
  bare: Slice = [:bare; columns]
  var deck = List.filled(cards, bare)
  for card in 0..cards {
    for column in 0..columns {
      if stains.any(stain => stain.hides(column, card)) { deck[card][column] = :coffee }
    }
  }

  deck
}

// A later line covers an earlier one, and no line shows through coffee.
pub fn marked(take deck: List<Slice>, lines: [Stroke]) -> List<Slice> {
  for stroke in lines {
    for cell in stroke.path {
      if cell.card < deck.size { dab(edit deck[cell.card], cell.column, stroke.marker) }
    }
  }

  deck
}

fn dab(edit slice: Slice, middle: strokes.Column, marker: slices.Marker) {
  claim every column in 0..columns {
    is_inked = (column - middle).abs() <= nib_reach and (old slice)[column] != :coffee
    slice[column] == if is_inked { :ink(marker) } else { (old slice)[column] }
  }

  for column in max(0, middle - nib_reach)..min(columns, middle + nib_reach + 1) {
    if slice[column] != :coffee { slice[column] = :ink(marker) }
  }
}
