// Turns what the player does on the canvas into moves of their hand.
import ../paint/stage
import ../rules/adjustment { Offset, Part }
import ../rules/slices { columns }
import ../rules/strokes { Cell }
import ../state/adjuster
import ../state/desk
import ../state/game
import ../state/hand
import ./scene { Scene }

const top_left = Cell { column: 0, card: 0 }

// The pointer that made the latest press, and so holds any line or drag that it began. It's none if
// that press was a key's.
var holder: Int? = none

// The latest press, for as long as its pointer has stayed near enough for it to be a click.
var click: PointerEvent? = none

// Where the latest press was, on the stage.
var origin = (0.0, 0.0)

live keys: Str = if desk.picked is not none {
  "Arrows nudge the picked line."
} else if hand.tool == :adjust {
  "Arrows move the marker, and Enter picks a line."
} else {
  "Arrows move the marker, and Enter starts and ends a line."
}

pub view Bench() {
  <Scene
    role="application"
    tabindex="0"
    aria-label="The edge of a deck of {desk.job.cards} cards. {@keys}"
    on.pointerdown={press(event)}
    on.pointermove={if has_control(event) { follow(event) }}
    on.pointerup={if has_control(event) { hand.release() }}
    on.pointercancel={if has_control(event) { hand.withdraw() }}
    on.pointerleave={if has_control(event) { hand.withdraw() }}
    on.keydown={press_key(event)}
    on.blur={if @holder is none { hand.withdraw() }}
  />
}

// Only the pointer that began a line or a drag can move or end it, so a second finger does no harm.
fn has_control(event: PointerEvent) -> Bool { not hand.is_busy or @holder == event.id }

fn press(event: PointerEvent) {
  if event.button != 0 or (@holder is not none and not has_control(event)) { return }
  @holder = event.id
  @click = event
  @origin = point_under(event)
  game.press(cell_under(event), kind_of_press(event))
}

fn kind_of_press(event: PointerEvent) -> game.Press {
  if handle_under(event) is some(part) { return :on_handle(part) }
  if is_in_margin(event) { :in_margin } else { :on_deck }
}

fn follow(event: PointerEvent) {
  if hand.is_busy and @click is some(start) and is_tremor(start, event) { return }
  @click = none
  hand.move_to(cell_under(event))
  adjuster.drag_by(stage.cells_between(@origin, point_under(event), desk.job.cards))
}

fn handle_under(event: PointerEvent) -> Part? {
  reach = stage.handle_reach * stage.width / event.width
  stage.handle_at(point_under(event), reach, try adjuster.line, desk.job.cards)
}

// A card is only a few pixels thick, so a click often strays onto the next. A press in the margin
// gets the most room, since it's probably meant for one of the clerk's marks, unless it has a
// handle.
fn is_tremor(start: PointerEvent, now: PointerEvent) -> Bool {
  is_on_mark = is_in_margin(start) and not adjuster.is_dragging
  pixels = if is_on_mark { 20.0 } else if start.touch { 8.0 } else { 4.0 }
  (across, down) = (now.x - start.x, now.y - start.y)
  across * across + down * down < pixels * pixels
}

fn is_in_margin(event: PointerEvent) -> Bool {
  event.x / event.width > stage.deck_right / stage.width
}

fn point_under(event: PointerEvent) -> (F64, F64) {
  scale = stage.width / event.width
  (event.x * scale, event.y * scale)
}

fn cell_under(event: PointerEvent) -> Cell {
  (x, y) = point_under(event)
  stage.cell_at(x, y, desk.job.cards)
}

fn press_key(event: KeyEvent) {
  if not game.is_drawing or event.ctrl or event.alt or event.meta { return }
  match event.key {
    "ArrowLeft" => press_arrow(Offset { across: -1 }, event.shift)
    "ArrowRight" => press_arrow(Offset { across: 1 }, event.shift)
    "ArrowUp" => press_arrow(Offset { down: -1 }, event.shift)
    "ArrowDown" => press_arrow(Offset { down: 1 }, event.shift)
    "Enter" | " " => if not event.repeat { press_or_release() }
    else => return
  }

  event.prevent_default()
}

// Shift speeds up the marker, but a picked line always goes one cell at a time.
fn press_arrow(way: Offset, is_shifted: Bool) {
  if desk.picked is not none {
    adjuster.nudge(way)
  } else {
    move_marker(way, if is_shifted { 5 } else { 1 })
  }
}

fn move_marker(way: Offset, cells: Int) {
  from = hand.nib else top_left
  hand.move_to(Cell {
    column: (from.column + way.across * cells).clamp(0, columns - 1),
    card: (from.card + way.down * cells).clamp(0, desk.job.cards - 1),
  })
}

// Lets go of the line or drag that's under way, or else presses at the marker with the chosen tool.
fn press_or_release() {
  @holder = none
  if hand.is_busy { hand.release() } else { game.press(hand.nib else top_left, :by_key) }
}
