// Keeps the canvas up to date with the game.
import browser
import ../paint/flags
import ../paint/nib
import ../paint/outline
import ../paint/spill
import ../paint/stack
import ../paint/stage
import ../rules/report { Report }
import ../state/adjuster
import ../state/desk
import ../state/hand
import ../state/margin
import ../state/trial

// Canvas pixels for each unit of the stage.
const sharpness = 2.0

pub view Scene(...canvas) {
  var resizes = 0

  // The handles keep their size on the screen as the canvas shrinks.
  task follow_window {
    loop {
      await Window.wait_for(["resize"])
      @resizes += 1
    }
  }

  task repaint {
    restart on hand.marked_deck,
      @resizes,
      desk.drawn,
      adjuster.line,
      adjuster.part,
      hand.aim,
      hand.tool,
      hand.marker,
      trial.comparison,
      margin.doubts,
      margin.comparison,
      trial.phase,
      trial.stack_height

    await next_draw()
    pen = document.element("canvas#deck").get_context("2d") else return
    pen.set_transform(sharpness, 0, 0, sharpness, 0, 0)
    pen.clear_rect(0, 0, stage.width, stage.height)
    if trial.outcome is some(outcome) { paint_trial(pen, outcome) } else { paint_drawing(pen) }
  }

  <canvas id="deck" width={stage.width * sharpness} height={stage.height * sharpness} ...></canvas>
}

fn paint_drawing(pen: CanvasRenderingContext2D) {
  stack.paint(pen, hand.marked_deck, desk.true_order)
  var tagged = copy (margin.comparison?.candidates else [])
  if hand.aim is some(cell) { tagged.push(cell.card) }
  stack.paint_numbers(pen, desk.true_order, desk.job.cards, tagged)
  if desk.job.number() == 1 and hand.preview.strokes.is_empty() { nib.paint_invitation(pen) }
  for doubt in margin.doubts {
    flags.paint_flag(pen, doubt.place(), doubt.fault, desk.job.cards)
  }

  if margin.comparison is some(comparison) {
    flags.paint_comparison(pen, comparison, desk.true_order)
  }

  paint_hand(pen)
}

fn paint_hand(pen: CanvasRenderingContext2D) {
  cards = desk.job.cards
  if hand.tool == :eraser { nib.paint_eraser(pen, hand.aim, desk.drawn, cards) }
  if adjuster.line is some(line) {
    outline.paint_border(pen, line, cards)
    outline.paint_handles(pen, line, adjuster.part, cards)
  }

  cell = hand.aim else return
  if hand.tool is :ruler | :freehand { nib.paint_marker(pen, cell, hand.marker, cards) }
  if hand.tool == :adjust { outline.paint_pointer(pen, cell, cards) }
  stack.paint_tag(pen, cell.card, stage.middle_of(cell.card, cards), "white")
  stack.paint_column_tag(pen, cell.column)
}

fn paint_trial(pen: CanvasRenderingContext2D, outcome: Report) {
  order = outcome.rebuilt.order
  spill.paint(pen, outcome.rebuilt, trial.stack_height, trial.seed)
  stack.paint(pen, outcome.rebuilt.deck, order[..trial.stacked])
  for place, fault in outcome.faults[..trial.stacked] {
    if fault is some(kind) { flags.paint_flag(pen, place, kind, order.size) }
  }

  shown = if trial.phase == :done { trial.comparison } else { none }
  stack.paint_numbers(pen, order[..trial.stacked], order.size, shown?.candidates else [])
  if shown is some(comparison) { flags.paint_comparison(pen, comparison, order) }
}
