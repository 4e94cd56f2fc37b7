// What the Adjust tool does with the line that's picked.
import ../rules/strokes { Stroke }
import ./desk

pub live line: Stroke? = desk.picked.map(index => desk.drawn.strokes[index])

pub fn pick(index: Int?) { desk.pick(index) }

// Moves through the lines in drawing order, and wraps around at the ends.
pub fn step(distance: Int) {
  count = desk.drawn.strokes.size
  if count == 0 { return }
  from = desk.picked else if distance > 0 { -1 } else { count }
  pick((from + distance).floor_mod(count))
}
