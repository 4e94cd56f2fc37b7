// Turns what the player does on the canvas into moves of their hand.
import ../paint/stage
import ../rules/strokes { Cell }
import ../state/desk
import ../state/game
import ../state/hand
import ./scene { Scene }

pub view Bench() {
  // Only the pointer that began a line can move or end it, so a second finger does no harm.
  var holder: Int? = none

  fn is_intruder(event: PointerEvent) -> Bool {
    hand.wet_stroke is not none and @holder != event.id
  }

  fn press(event: PointerEvent) {
    if event.button != 0 or is_intruder(event) { return }
    @holder = event.id
    game.press(cell_under(event))
  }

  <Scene
    role="img"
    aria-label="The edge of a deck of {desk.job.cards} cards"
    on.pointerdown={press(event)}
    on.pointermove={if not is_intruder(event) { hand.move_to(cell_under(event)) }}
    on.pointerup={if not is_intruder(event) { hand.release() }}
    on.pointercancel={if not is_intruder(event) { hand.withdraw() }}
    on.pointerleave={if not is_intruder(event) { hand.withdraw() }}
  />
}

fn cell_under(event: PointerEvent) -> Cell {
  scale = stage.width / event.width
  stage.cell_at(event.x * scale, event.y * scale, desk.job.cards)
}
