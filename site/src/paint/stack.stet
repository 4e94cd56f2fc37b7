// Paints a stack of cards, seen from the edge.
import browser
import math
import ../rules/slices { Slice, Spot, columns }
import ./colors
import ./stage { column_width, deck_left, deck_right, deck_top, deck_width, grain }

// `order` has the cards to show, from the top down.
pub fn paint(pen: CanvasRenderingContext2D, deck: [Slice], order: [Int]) {
  thickness = stage.thickness(deck.size)
  paint_shadow(pen, thickness * F64(order.size))
  paint_top_face(pen)
  for place, card in order {
    pen.save()
    pen.translate(deck_left, stage.top_of(place, deck.size))
    paint_edge(pen, deck[card], card, thickness)
    pen.restore()
  }
}

// The edge's top left corner is at the pen's origin.
pub fn paint_edge(pen: CanvasRenderingContext2D, slice: Slice, card: Int, thickness: F64) {
  overhang = 3.0 * grain(card, 1)
  pen.fill_style = "hsl(44 61% {79.0 + 4.0 * grain(card, 2)}%)"
  pen.fill_rect(-overhang, 0, deck_width + 3.0, thickness)
  var start = 0
  for end in 1..=columns {
    if end < columns and slice[end] == slice[start] { continue }
    if slice[start] != :bare { paint_soak(pen, slice[start], start, end, card, thickness) }
    start = end
  }

  paint_froth(pen, slice, card, thickness)
  pen.fill_style = "rgb(70 45 10 / 0.3)"
  pen.fill_rect(-overhang, thickness - 0.8, deck_width + 3.0, 0.8)
}

// The solid part is exactly what the clerk reads. The faint bleed beside it is decoration.
fn paint_soak(
  pen: CanvasRenderingContext2D,
  spot: Spot,
  start: Int,
  end: Int,
  card: Int,
  thickness: F64,
) {
  (left, width) = (F64(start) * column_width, F64(end - start) * column_width)
  bleed = (if spot == :coffee { 7.0 } else { 3.0 }) * (0.3 + 0.7 * grain(card, start))
  pen.save()
  pen.fill_style = colors.of_spot(spot)
  pen.fill_rect(left, 0, width, thickness)
  pen.global_alpha = 0.3
  pen.fill_rect(left - bleed, 0, width + 2.0 * bleed, thickness)
  pen.restore()
}

// Each hidden spot has one bubble, which stays inside it even on the thinnest card. They go to the
// left and right on alternate cards, so that they don't run together on a small screen.
fn paint_froth(pen: CanvasRenderingContext2D, slice: Slice, card: Int, thickness: F64) {
  pen.fill_style = colors.froth
  for column, spot in slice {
    if spot != :coffee { continue }
    inset = (if card % 2 == 0 { 3.8 } else { 10.2 }) + grain(card, column)
    y = thickness / 2.0 + (thickness - 6.0) * (grain(column, card) - 0.5) / 3.0
    radius = 1.8 + 0.7 * grain(card, column + columns)
    pen.begin_path()
    pen.arc(F64(column) * column_width + inset, y, radius, 0, math.tau)
    pen.fill()
  }
}

fn paint_shadow(pen: CanvasRenderingContext2D, height: F64) {
  pen.fill_style = "rgb(0 0 0 / 0.1)"
  for spread in [3.0, 7.0, 12.0] {
    pen.begin_path()
    pen.round_rect(deck_left - spread / 2.0, deck_top, deck_width + spread, height + spread, spread)
    pen.fill()
  }
}

// The top card, lying flat, with its clipped corner and its holes.
fn paint_top_face(pen: CanvasRenderingContext2D) {
  (depth, taper) = (42.0, 40.0)
  pen.fill_style = "#f8efd2"
  pen.begin_path()
  pen.move_to(deck_left - 1.0, deck_top)
  pen.line_to(deck_left + taper * 0.75, deck_top - depth * 0.75)
  pen.line_to(deck_left + taper + 22.0, deck_top - depth)
  pen.line_to(deck_right - taper, deck_top - depth)
  pen.line_to(deck_right + 1.0, deck_top)
  pen.fill()
  pen.fill_style = "#5b4c30"
  for hole in 4..77 {
    back = 0.2 + 0.11 * (7.0 * grain(hole, 3)).floor()
    x = deck_left + taper * back + (deck_width - 2.0 * taper * back) * F64(hole) / 80.0
    pen.fill_rect(x, deck_top - depth * back, 3.5, 2.6)
  }
}

// Gives one card's number in the margin. The tag points at `y`, and hangs `drop` below it.
pub fn paint_tag(pen: CanvasRenderingContext2D, card: Int, y: F64, color: Str, drop: F64 = 0.0) {
  pen.fill_style = color
  pen.begin_path()
  pen.move_to(deck_left - 3.0, y)
  for (x, rise) in [(-12.0, -8.0), (-38.0, -8.0), (-38.0, 8.0), (-12.0, 8.0)] {
    pen.line_to(deck_left + x, y + drop - rise)
  }

  pen.fill()
  pen.font = colors.font(14)
  pen.text_align = :right
  pen.text_baseline = :middle
  pen.fill_style = colors.dark
  pen.fill_text("{card + 1}", deck_left - 15.0, y + drop + 1.0)
}

// Gives a column's number. The tag lies on the top card, where a finger won't hide it.
pub fn paint_column_tag(pen: CanvasRenderingContext2D, column: Int) {
  x = stage.center_of(column)
  pen.fill_style = "white"
  pen.stroke_style = colors.dark
  pen.line_width = 1.5
  pen.begin_path()
  pen.move_to(x, deck_top - 2.0)
  for (across, rise) in [(-13.0, 10.0), (-13.0, 28.0), (13.0, 28.0), (13.0, 10.0)] {
    pen.line_to(x + across, deck_top - rise)
  }

  pen.close_path()
  pen.fill()
  pen.stroke()
  pen.font = colors.font(14)
  pen.text_align = :center
  pen.text_baseline = :middle
  pen.fill_style = colors.dark
  pen.fill_text("{column + 1}", x, deck_top - 17.0)
}

// People count cards from 1. A number is left out if the tag of one of `tagged` would overlap it.
pub fn paint_numbers(pen: CanvasRenderingContext2D, order: [Int], cards: Int, tagged: [Int]) {
  tags = tagged.filter_map(card => order.find(card)).map(place => stage.middle_of(place, cards))
  pen.font = colors.font(14)
  pen.text_align = :right
  pen.text_baseline = :middle
  pen.fill_style = colors.label
  for place, card in order {
    y = stage.middle_of(place, cards)
    if (place == 0 or place % 5 == 4) and tags.all(tag => (tag - y).abs() > 22.0) {
      pen.fill_text("{card + 1}-", deck_left - 7.0, y)
    }
  }
}
