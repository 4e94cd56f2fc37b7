// What the Adjust tool does with the line that's picked.
import ../rules/adjustment { Offset, Part, Refusal }
import ../rules/slices { Marker }
import ../rules/strokes { Stroke }
import ./desk

pub var part = Part.whole

// Why the latest nudge did nothing.
pub var refusal: Refusal? = none

pub live line: Stroke? = desk.picked.map(index => desk.drawn.strokes[index])

task forget_refusal {
  restart on desk.picked, @line, @part

  @refusal = none
}

pub fn pick(index: Int?) {
  desk.pick(index)
  @part = :whole
}

pub fn choose(chosen: Part) { @part = chosen }

// Moves through the lines in drawing order, and wraps around at the ends.
pub fn step(distance: Int) {
  count = desk.drawn.strokes.size
  if count == 0 { return }
  from = desk.picked else if distance > 0 { -1 } else { count }
  pick((from + distance).floor_mod(count))
}

pub fn nudge(offset: Offset) {
  index = desk.picked else return
  moved = adjustment.moved(desk.drawn, index, @part, offset, desk.job.cards) catch reason {
    @refusal = reason
    return
  }

  desk.adjust_picked(moved)
}

pub fn recolor(marker: Marker) {
  if @line is some(stroke) { desk.adjust_picked(Stroke { ..stroke, marker }) }
}
