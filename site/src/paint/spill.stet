// Paints the cards that are falling, lying on the floor, or on their way back to the stack.
import browser
import ../rules/rebuild { Rebuilt }
import ../rules/slices { Slice }
import ./stack
import ./stage { deck_left, deck_width, grain }

const face_depth = 250.0

// `x` and `y` place the middle of a card's marked edge, and `depth` is how much of its face shows.
data Pose { x: F64, y: F64, angle: F64, scale: F64, depth: F64, thickness: F64 }

// `stack_height` counts the cards on the stack, and the fall takes it from 0 to 1.
pub fn paint(pen: CanvasRenderingContext2D, rebuilt: Rebuilt, stack_height: F64, seed: Int) {
  cards = rebuilt.order.size
  for place in reverse stack_height.floor().to_int_clamped(1, cards)..cards {
    card = rebuilt.order[place]
    lying = on_floor(card, seed, stage.deck_top + stack_height * stage.thickness(cards))
    pose = if stack_height < 1.0 {
      // The bottom of the deck gives way first.
      start = 0.35 * F64(cards - card) / F64(cards)
      blend(in_stack(card, cards), lying, eased(stack_height, start, start + 0.55))
    } else {
      // Up to three cards are in the air at once.
      lift = eased(stack_height, F64(max(1, place - 2)), F64(place + 1))
      blend(lying, in_stack(place, cards), lift)
    }

    paint_card(pen, rebuilt.deck[card], card, pose)
  }
}

fn in_stack(place: Int, cards: Int) -> Pose {
  Pose {
    x: deck_left + deck_width / 2.0,
    y: stage.top_of(place, cards),
    angle: 0.0,
    scale: 1.0,
    depth: 0.0,
    thickness: stage.thickness(cards),
  }
}

// The heap is swept downward as the stack grows, so that it stays in sight.
fn on_floor(card: Int, seed: Int, stack_bottom: F64) -> Pose {
  lowest = stage.height - 36.0
  Pose {
    x: mix(95.0, stage.width - 95.0, grain(card, seed)),
    y: mix(min(stack_bottom + 150.0, lowest), lowest, grain(card, seed + 1)),
    angle: mix(-0.8, 0.8, grain(card, seed + 2)),
    scale: 0.23,
    depth: face_depth,
    thickness: 24.0,
  }
}

fn blend(from: Pose, to: Pose, share: F64) -> Pose {
  Pose {
    x: mix(from.x, to.x, share),
    y: mix(from.y, to.y, share),
    angle: mix(from.angle, to.angle, share),
    scale: mix(from.scale, to.scale, share),
    depth: mix(from.depth, to.depth, share),
    thickness: mix(from.thickness, to.thickness, share),
  }
}

fn mix(from: F64, to: F64, share: F64) -> F64 { from + (to - from) * share }

// Rises smoothly from 0 at `start` to 1 at `end`.
fn eased(now: F64, start: F64, end: F64) -> F64 {
  share = ((now - start) / (end - start)).clamp(0.0, 1.0)
  share * share * (3.0 - 2.0 * share)
}

fn paint_card(pen: CanvasRenderingContext2D, slice: Slice, card: Int, pose: Pose) {
  pen.save()
  pen.translate(pose.x, pose.y)
  pen.rotate(pose.angle)
  pen.scale(pose.scale, pose.scale)
  pen.translate(-deck_width / 2.0, 0)
  if pose.depth > 0.0 { paint_face(pen, card, pose.depth) }
  stack.paint_edge(pen, slice, card, pose.thickness)
  pen.restore()
}

fn paint_face(pen: CanvasRenderingContext2D, card: Int, depth: F64) {
  pen.save()
  pen.scale(1, -depth / face_depth)
  pen.fill_style = "hsl(45 70% {86.0 + 5.0 * grain(card, 2)}%)"
  pen.stroke_style = "rgb(20 20 10 / 0.3)"
  pen.line_width = 12
  pen.begin_path()
  pen.move_to(0, 0)
  pen.line_to(0, face_depth - 50.0)
  pen.line_to(35, face_depth)
  pen.line_to(deck_width, face_depth)
  pen.line_to(deck_width, 0)
  pen.stroke()
  pen.fill()
  pen.fill_style = "#6f5f3e"
  for hole in 2..23 {
    row = (8.0 * grain(card, hole)).floor()
    pen.fill_rect(25.0 * F64(hole), 22.0 + 26.0 * row, 8, 18)
  }

  pen.restore()
}
