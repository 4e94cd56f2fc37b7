// What the player is holding, and the line that they're in the middle of.
import widgets/toasts
import ../rules/deck
import ../rules/drawing { Drawing }
import ../rules/slices { Marker }
import ../rules/strokes { Cell, Stroke }
import ./adjuster
import ./desk

pub type Tool = ruler | freehand | eraser | adjust

pub var tool = Tool.ruler
pub var nib: Cell? = none
pub var wet_stroke: Stroke? = none
var chosen_marker = Marker.red

pub live marker: Marker = adjuster.line?.marker
  else if desk.job.has_blue { @chosen_marker } else { :red }

pub live is_busy = @wet_stroke is not none or adjuster.is_dragging

// A handle may be held off center, and may stop before the pointer does.
pub live aim: Cell? = if adjuster.held_end is none { @nib } else { adjuster.held_end }

// The drawing as it would be if the player let go now.
pub live preview = with_stroke(adjuster.preview, @wet_stroke)
pub live marked_deck = deck.marked(desk.blank_deck, @preview.strokes)

fn with_stroke(take drawn: Drawing, stroke: Stroke?) -> Drawing {
  if stroke is some(wet) and has_moved(wet) { drawn.add(wet) }
  drawn
}

// A press that goes nowhere draws nothing, so that a stray click doesn't use up a line.
fn has_moved(stroke: Stroke) -> Bool { stroke.path.size > 1 }

pub fn pick_tool(chosen: Tool) {
  cancel()
  if chosen != @tool { adjuster.pick(none) }
  @tool = chosen
}

pub fn pick_marker(chosen: Marker) {
  if not desk.job.supplies().markers.has(chosen) { return }
  @chosen_marker = chosen
  if @tool == :eraser { @tool = :ruler }
  adjuster.recolor(chosen)
  color = @marker
  if edit @wet_stroke is some(stroke) { stroke.marker = color }
}

pub fn start_line(cell: Cell) {
  @nib = cell
  @wet_stroke = Stroke { marker: @marker, path: [cell] }
}

pub fn erase_at(cell: Cell) {
  @nib = cell
  desk.erase_at(cell)
}

pub fn pick_line_at(cell: Cell) {
  @nib = cell
  adjuster.pick(desk.drawn.stroke_at(cell))
}

pub fn move_to(cell: Cell) {
  if @nib == cell { return }
  @nib = cell
  if edit @wet_stroke is some(stroke) {
    if @tool == :ruler {
      stroke = Stroke.ruled(stroke.marker, stroke.path[0], cell)
    } else {
      stroke.drag_to(cell)
    }
  }
}

pub fn release() {
  adjuster.release()
  stroke = @wet_stroke.take() else return
  if not has_moved(stroke) { return }
  if desk.drawn.lines_left() == 0 {
    toasts.show("You've drawn all {drawing.max_lines} lines. Erase one to draw another.")
  } else if desk.drawn.ink_left() < stroke.path.size {
    toasts.show("The ink ran out. Erase a line to get its ink back.")
  }

  desk.add(stroke)
}

pub fn cancel() {
  @wet_stroke = none
  adjuster.cancel()
}

pub fn withdraw() {
  cancel()
  @nib = none
}
