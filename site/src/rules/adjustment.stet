// Moving a line that's already drawn.
import ./drawing { Drawing }
import ./slices { columns }
import ./strokes { Cell, Stroke, max_cards }

pub type Part = start | end | whole
pub type Refusal = off_deck | ends_meet | no_ink

// A move, in columns to the right and cards down.
pub data Offset { across: Int = 0, down: Int = 0 }

spec fn has_room(cell: Cell, offset: Offset, cards: Int) -> Bool {
  -cell.column <= offset.across < 40 - cell.column and -cell.card <= offset.down < cards - cell.card
}

spec fn is_shifted(from: Cell, to: Cell, offset: Offset) -> Bool {
  to.column - from.column == offset.across and to.card - from.card == offset.down
}

// What becomes of one of the drawing's lines if that part of it is moved, on a deck of `cards`.
pub fn moved(drawn: Drawing, index: Int, part: Part, offset: Offset, cards: Int) -> Stroke {
  require 0 <= index < drawn.strokes.size and cards <= max_cards
  spec before = drawn.strokes[index]
  spec is_move = offset.across != 0 or offset.down != 0
  spec held = before.path[if part == :start { 0 } else { before.path.size - 1 }]
  spec fixed = before.path[if part == :start { before.path.size - 1 } else { 0 }]

  // The ink of a ruled line from the end that stays to where the other would go.
  spec ink = 1 + max(
    (held.column + offset.across - fixed.column).abs(),
    (held.card + offset.down - fixed.card).abs(),
  )

  // It's refused just if it would leave the deck, put one end on the other, or run out of ink.
  claim succeeds
    == (not is_move
      or if part == :whole {
        every cell in before.path { has_room(cell, offset, cards) }
      } else {
        has_room(held, offset, cards) and 1 < ink <= drawn.ink_left() + before.path.size
      })

  claim if succeeds {
    result.marker == before.marker and (is_move or result == before)
  }

  claim if succeeds and part == :whole {
    result.path.size == before.path.size
      and every i in 0..before.path.size { is_shifted(before.path[i], result.path[i], offset) }
  }

  claim if succeeds and is_move and part != :whole {
    result.path.size == ink
      and strokes.has_no_gaps(result.path)
      and if part == :start {
        is_shifted(held, result.start(), offset) and result.end() == fixed
      } else {
        is_shifted(held, result.end(), offset) and result.start() == fixed
      }
  }

  // However a line is moved, the drawing can pay for it, and none of it is lost over the edge.
  claim if succeeds {
    0 < result.path.size <= drawn.supplies.ink - drawn.ink_used() + before.path.size
  }

  claim if succeeds and every cell in before.path { cell.card < cards } {
    every cell in result.path { cell.card < cards }
  }

  line = drawn.strokes[index]

  // An end that stays where it was doesn't straighten a freehand line.
  if offset == Offset {} { return line }
  if not carried(line, part).all(cell => lands_on_deck(cell, offset, cards)) {
    fail Refusal.off_deck
  }

  if part == :whole {
    return Stroke { ..line, path: line.path.map(cell => shifted(cell, offset)) }
  }

  start = if part == :start { shifted(line.start(), offset) } else { line.start() }
  end = if part == :end { shifted(line.end(), offset) } else { line.end() }
  if start == end { fail Refusal.ends_meet }
  ruled = Stroke.ruled(line.marker, start, end)
  if ruled.path.size > drawn.ink_for(index) { fail Refusal.no_ink }
  ruled
}

// As much of a move as the deck has room for, each way, so that a drag slides along the edge.
pub fn slid(line: Stroke, part: Part, offset: Offset, cards: Int) -> Offset {
  var room = offset
  for cell in carried(line, part) {
    room.across = room.across.clamp(-cell.column, columns - 1 - cell.column)
    room.down = room.down.clamp(-cell.card, cards - 1 - cell.card)
  }

  room
}

fn carried(line: Stroke, part: Part) -> [Cell] {
  match part {
    :start => line.path[..1]
    :end => line.path[line.path.size - 1..]
    :whole => line.path[..]
  }
}

fn lands_on_deck(cell: Cell, offset: Offset, cards: Int) -> Bool {
  0 <= cell.column + offset.across < columns and 0 <= cell.card + offset.down < cards
}

fn shifted(cell: Cell, offset: Offset) -> Cell {
  Cell { column: cell.column + offset.across, card: cell.card + offset.down }
}
