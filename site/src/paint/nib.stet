// Paints what the player's hand is about to do.
import browser
import ../rules/drawing { Drawing }
import ../rules/slices { Marker, columns }
import ../rules/strokes { Cell, nib_reach }
import ./colors
import ./stage

pub fn paint_marker(pen: CanvasRenderingContext2D, cell: Cell, marker: Marker, cards: Int) {
  left = stage.left_of(max(0, cell.column - nib_reach))
  right = stage.left_of(min(columns, cell.column + nib_reach + 1))
  (top, thickness) = (stage.top_of(cell.card, cards), stage.thickness(cards))
  pen.stroke_style = "white"
  pen.line_width = 4
  pen.stroke_rect(left, top, right - left, thickness)
  pen.stroke_style = colors.of_spot(:ink(marker))
  pen.line_width = 2
  pen.stroke_rect(left, top, right - left, thickness)
}

// Traces every line, even under coffee, and picks out the one that the eraser would take.
pub fn paint_eraser(pen: CanvasRenderingContext2D, nib: Cell?, drawn: Drawing, cards: Int) {
  aimed_at = if nib is some(cell) { drawn.stroke_at(cell) } else { none }
  for index, stroke in drawn.strokes {
    trace_path(pen, stroke.path, if aimed_at == index { 9.0 } else { 2.0 }, cards)
  }

  if nib is some(cell) {
    pen.fill_style = colors.dark
    pen.fill_rect(
      stage.left_of(cell.column),
      stage.top_of(cell.card, cards),
      stage.column_width,
      stage.thickness(cards),
    )
  }
}

fn trace_path(pen: CanvasRenderingContext2D, path: [Cell], width: F64, cards: Int) {
  pen.stroke_style = "white"
  pen.line_width = width
  pen.line_cap = :round
  pen.line_join = :round
  pen.begin_path()
  for step, cell in path {
    (x, y) = stage.point_of(cell, cards)

    // A canvas doesn't paint a path that has no length, so one cell needs a little to show.
    if step == 0 { pen.move_to(x - 0.1, y) }
    pen.line_to(x, y)
  }

  pen.stroke()
}

// Shows a newcomer what to do with a blank deck.
pub fn paint_invitation(pen: CanvasRenderingContext2D) {
  (x, y) = (stage.deck_left + stage.deck_width / 2.0, stage.deck_top + stage.deck_height / 2.0)
  pen.save()
  pen.stroke_style = "rgb(216 53 42 / 0.4)"
  pen.line_width = 9
  pen.line_cap = :round
  pen.set_line_dash([14.0, 22.0])
  pen.begin_path()
  pen.move_to(x - 275.0, y - 230.0)
  pen.line_to(x + 275.0, y + 230.0)
  pen.stroke()
  pen.fill_style = colors.dark
  pen.begin_path()
  pen.round_rect(x - 205.0, y - 27.0, 410, 54, 27.0)
  pen.fill()
  pen.fill_style = "white"
  pen.font = colors.font(21)
  pen.text_align = :center
  pen.text_baseline = :middle
  pen.fill_text("Drag across the edge to draw", x, y + 1.0)
  pen.restore()
}
