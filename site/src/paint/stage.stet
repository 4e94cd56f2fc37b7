// Where things are on the canvas, in units that don't depend on how large it's shown.
import ../rules/adjustment { Offset, Part }
import ../rules/slices { columns }
import ../rules/strokes { Cell, Stroke, max_cards }

pub const width = 720.0
pub const height = 630.0

pub const column_width = 15.0
pub const deck_left = 50.0
pub const deck_width = column_width * F64(columns)
pub const deck_right = deck_left + deck_width
pub const deck_top = 66.0
pub const deck_height = 504.0

// A handle is sized for a finger, so these two are in the screen's pixels.
pub const handle_radius = 12.0
pub const handle_reach = 17.0

pub fn thickness(cards: Int) -> F64 { deck_height / F64(cards) }
pub fn left_of(column: Int) -> F64 { deck_left + F64(column) * column_width }
pub fn center_of(column: Int) -> F64 { left_of(column) + column_width / 2.0 }
pub fn top_of(place: Int, cards: Int) -> F64 { deck_top + F64(place) * thickness(cards) }
pub fn middle_of(place: Int, cards: Int) -> F64 { top_of(place, cards) + thickness(cards) / 2.0 }

pub fn point_of(cell: Cell, cards: Int) -> (F64, F64) {
  (center_of(cell.column), middle_of(cell.card, cards))
}

// The nearest cell, so that a line can start or end a little off the deck.
pub fn cell_at(x: F64, y: F64, cards: Int) -> Cell {
  Cell {
    column: ((x - deck_left) / column_width).floor().to_int_clamped(0, columns - 1),
    card: ((y - deck_top) / thickness(cards)).floor().to_int_clamped(0, cards - 1),
  }
}

// How many cells it is from one point to another. They may be off the deck, so that a handle which
// is held off center can still reach the edge.
pub fn cells_between(from: (F64, F64), to: (F64, F64), cards: Int) -> Offset {
  Offset {
    across: borders_crossed(from.0 - deck_left, to.0 - deck_left, column_width),
    down: borders_crossed(from.1 - deck_top, to.1 - deck_top, thickness(cards)),
  }
}

fn borders_crossed(from: F64, to: F64, size: F64) -> Int {
  ((to / size).floor() - (from / size).floor()).to_int_clamped(-max_cards, max_cards)
}

// The nearer end of the line that's within reach of a point, and the start if they tie.
pub fn handle_at(point: (F64, F64), reach: F64, line: Stroke, cards: Int) -> Part? {
  to_start = distance(point, point_of(line.start(), cards))
  to_end = distance(point, point_of(line.end(), cards))
  if min(to_start, to_end) > reach { return none }

  // A tie has to survive the rounding of pixels into units of the stage.
  if to_start <= to_end + 0.01 { :start } else { :end }
}

fn distance(a: (F64, F64), b: (F64, F64)) -> F64 {
  (across, down) = (a.0 - b.0, a.1 - b.1)
  (across * across + down * down).sqrt()
}

// A number from 0 to 1 that looks random, but is always the same for the same card and purpose.
pub fn grain(card: Int, purpose: Int) -> F64 {
  wave = (F64(card) * 12.9898 + F64(purpose) * 78.233).sin() * 43758.5453
  wave - wave.floor()
}
