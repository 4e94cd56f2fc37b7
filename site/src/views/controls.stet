// The Adjust tool's controls. They go under the deck, so that they never shift it.
import ../rules/strokes { Cell }
import ../state/adjuster
import ../state/desk
import ../state/game
import ../state/hand

live description: Text = if desk.picked is some(index) and adjuster.line is some(line) {
  ends = "{place_of(line.start())} to {place_of(line.end())}"
  ink = line.path.size.with_noun("drop", "drops")
  "Line {index + 1} of {desk.drawn.strokes.size}: {line.marker.name}, {ends}, {ink}"
} else {
  "No line is picked."
}

fn place_of(cell: Cell) -> Text { "({cell.column + 1}, {cell.card + 1})" }

pub view Controls() {
  if hand.tool != :adjust { return }

  <fieldset class="controls" aria-label="Adjust a line" disabled={not game.is_drawing}>
    <p class="picked" role="status">{@description}</p>
    <fieldset class="group lines" aria-label="Lines" disabled={desk.drawn.strokes.is_empty()}>
      <button class="ghost small" on.click={adjuster.step(-1)}>"Previous line"</button>
      <button class="ghost small" on.click={adjuster.step(1)}>"Next line"</button>
    </fieldset>
  </fieldset>
}
