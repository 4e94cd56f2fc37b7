// The canvas with the deck on it.
import browser
import ../paint/stack
import ../paint/stage
import ../state/desk

// Canvas pixels for each unit of the stage.
const sharpness = 2.0

pub view Bench() {
  task repaint {
    restart on desk.blank_deck

    await next_draw()
    pen = document.element("canvas#deck").get_context("2d") else return
    pen.set_transform(sharpness, 0, 0, sharpness, 0, 0)
    pen.clear_rect(0, 0, stage.width, stage.height)
    paint(pen)
  }

  <canvas
    id="deck"
    width={stage.width * sharpness}
    height={stage.height * sharpness}
    role="img"
    aria-label="The edge of a deck of {desk.job.cards} cards"
  ></canvas>
}

fn paint(pen: CanvasRenderingContext2D) {
  stack.paint(pen, desk.blank_deck, List.filled_by(desk.job.cards, card => card))
}
