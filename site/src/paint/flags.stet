// Paints the clerk's marks in the margin.
import browser
import math
import ../rules/report { Comparison }
import ../rules/verdict { Fault }
import ./colors
import ./stack
import ./stage { deck_left, deck_right, deck_width }

// A tie is a dot, and a wrong card is a wedge.
pub fn paint_flag(pen: CanvasRenderingContext2D, place: Int, fault: Fault, cards: Int) {
  (x, y) = (deck_right + 8.0, stage.middle_of(place, cards))
  size = min(4.0, 0.45 * stage.thickness(cards))
  pen.fill_style = colors.of_fault(fault)
  pen.begin_path()
  if fault == :tie {
    pen.arc(x + 6.0, y, size, 0, math.tau)
  } else {
    pen.move_to(x - 2.0, y)
    pen.line_to(x + 13.0, y - size)
    pen.line_to(x + 13.0, y + size)
  }

  pen.fill()
}

// Outlines the candidates, and joins each one to the card that it would follow.
pub fn paint_comparison(pen: CanvasRenderingContext2D, comparison: Comparison, order: [Int]) {
  color = colors.of_fault(comparison.fault)
  thickness = stage.thickness(order.size)
  from = height_of(comparison.card, order)
  var lowest_tag = 0.0
  for card in comparison.candidates.sorted_by(card => height_of(card, order)) {
    y = height_of(card, order)
    pen.stroke_style = colors.dark
    pen.line_width = 1.5
    pen.stroke_rect(deck_left - 2.0, y - thickness / 2.0, deck_width + 4.0, thickness)
    paint_link(pen, from, y, color)

    // A tag is taller than a card, so a neighbor's is pushed down.
    lowest_tag = max(y, lowest_tag + 17.0)
    stack.paint_tag(pen, card, y, color, drop: lowest_tag - y)
  }
}

fn height_of(card: Int, order: [Int]) -> F64 {
  stage.middle_of(order.find(card) else panic("a stack has every card"), order.size)
}

fn paint_link(pen: CanvasRenderingContext2D, from: F64, to: F64, color: Str) {
  x = deck_right + 25.0
  reach = x + min(48.0, 6.0 * (to - from).abs().sqrt())
  pen.stroke_style = color
  pen.line_width = 2
  pen.begin_path()
  pen.move_to(x, from)
  pen.bezier_curve_to(reach, from, reach, to, x, to)
  pen.stroke()
}
