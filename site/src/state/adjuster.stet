// What the Adjust tool does with the line that's picked.
import ../rules/adjustment { Offset, Part, Refusal }
import ../rules/drawing { Drawing }
import ../rules/slices { Marker }
import ../rules/strokes { Cell, Stroke }
import ./desk

pub var part = Part.whole

// Why the latest nudge did nothing.
pub var refusal: Refusal? = none

// The part that a pointer has hold of, and the line as it was at the last place that was allowed.
data Drag { part: Part, path: List<Cell> }

var latest_drag: Drag? = none

// Another tab can end the pick in the middle of a drag.
live drag: Drag? = if desk.picked is none { none } else { @latest_drag }
pub live is_dragging = @drag is not none

// The drawing and its picked line, as they would be if the player let go now.
pub live preview = with_drag(desk.drawn)
pub live line: Stroke? = desk.picked.map(index => @preview.strokes[index])

pub live held_end: Cell? = match @drag?.part {
  some(:start) => @line?.start()
  some(:end) => @line?.end()
  else => none
}

fn with_drag(take drawn: Drawing) -> Drawing {
  if desk.picked is some(index) and @drag is some(held) {
    drawn.replace(index, Stroke { ..drawn.strokes[index], path: held.path })
  }

  drawn
}

task forget_refusal {
  restart on desk.picked, @line, @part

  @refusal = none
}

pub fn pick(index: Int?) {
  cancel()
  desk.pick(index)
  @part = :whole
}

pub fn choose(chosen: Part) { @part = chosen }

// Moves through the lines in drawing order, and wraps around at the ends.
pub fn step(distance: Int) {
  count = desk.drawn.strokes.size
  if count == 0 { return }
  from = desk.picked else if distance > 0 { -1 } else { count }
  pick((from + distance).floor_mod(count))
}

pub fn nudge(offset: Offset) {
  index = desk.picked else return
  if @is_dragging { return }
  moved = adjustment.moved(desk.drawn, index, @part, offset, desk.job.cards) catch reason {
    @refusal = reason
    return
  }

  desk.adjust_picked(moved)
}

pub fn recolor(marker: Marker) {
  index = desk.picked else return
  desk.adjust_picked(Stroke { ..desk.drawn.strokes[index], marker })
}

// Chooses a part of the picked line, if there is one, and takes hold of it.
pub fn grab(part: Part) {
  choose(part)
  @latest_drag = @line.map(stroke => Drag { part, path: stroke.path })
}

// The offset is from where the drag began.
pub fn drag_by(offset: Offset) {
  (some(index), some(held)) = (desk.picked, @drag) else return
  cards = desk.job.cards
  room = adjustment.slid(desk.drawn.strokes[index], held.part, offset, cards)
  moved = adjustment.moved(desk.drawn, index, held.part, room, cards) catch _ { return }
  @latest_drag = Drag { part: held.part, path: moved.path }
}

pub fn release() {
  if @is_dragging and @line is some(stroke) { desk.adjust_picked(stroke) }
  cancel()
}

pub fn cancel() { @latest_drag = none }
