// Paints the line that's picked. Its marks are hollow, so that the ink still shows.
import browser
import ../rules/adjustment { Part }
import ../rules/deck
import ../rules/slices { Slice, columns }
import ../rules/strokes { Cell, Stroke }
import ./colors
import ./stage

// It's drawn on a clean deck of its own, where no coffee or other line can hide it.
pub fn paint_border(pen: CanvasRenderingContext2D, line: Stroke, cards: Int) {
  trace_border(pen, deck.marked(deck.stained(cards, []), [line]))
  stroke_twice(pen, 1.5, "white")
}

// The start's is round, and the end's is square.
pub fn paint_handles(pen: CanvasRenderingContext2D, line: Stroke, chosen: Part, cards: Int) {
  pixel = stage.width / F64(max(1, pen.canvas.client_width))
  radius = stage.handle_radius * pixel
  for (part, cell, corner) in [(Part.start, line.start(), radius), (Part.end, line.end(), pixel)] {
    (x, y) = stage.point_of(cell, cards)
    pen.begin_path()
    pen.round_rect(x - radius, y - radius, 2.0 * radius, 2.0 * radius, corner)
    stroke_twice(pen, 2.0 * pixel, if part == chosen { colors.chosen } else { "white" })
  }
}

// The Adjust tool's marker, which is one cell in size.
pub fn paint_pointer(pen: CanvasRenderingContext2D, cell: Cell, cards: Int) {
  (left, top) = (stage.left_of(cell.column), stage.top_of(cell.card, cards))
  pen.begin_path()
  pen.rect(left, top, stage.column_width, stage.thickness(cards))
  stroke_twice(pen, 1.5, "white")
}

// Follows each side of a cell that has ink on just one side of it.
fn trace_border(pen: CanvasRenderingContext2D, marked: [Slice]) {
  pen.begin_path()
  for card in 0..=marked.size {
    for column in 0..=columns {
      (x, y) = (stage.left_of(column), stage.top_of(card, marked.size))
      is_inked = has_ink(marked, column, card)
      if is_inked != has_ink(marked, column - 1, card) {
        pen.move_to(x, y)
        pen.line_to(x, y + stage.thickness(marked.size))
      }

      if is_inked != has_ink(marked, column, card - 1) {
        pen.move_to(x, y)
        pen.line_to(x + stage.column_width, y)
      }
    }
  }
}

fn has_ink(marked: [Slice], column: Int, card: Int) -> Bool {
  0 <= card < marked.size and 0 <= column < columns and marked[card][column] != :bare
}

// A pale line on a dark one shows on cards, ink and coffee alike.
fn stroke_twice(pen: CanvasRenderingContext2D, width: F64, color: Str) {
  pen.line_cap = :round
  pen.line_join = :round
  pen.stroke_style = colors.dark
  pen.line_width = width + 2.5
  pen.stroke()
  pen.stroke_style = color
  pen.line_width = width
  pen.stroke()
}
