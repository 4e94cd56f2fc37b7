// The player's lines, and the limits on them.
import ./slices { Marker }
import ./strokes { Cell, Stroke }

pub const max_lines = 8

// What the player is given to draw with. The markers share the ink, which is counted in drops.
pub data Supplies { ink: Size, markers: List<Marker> }

pub type Drawing { pub readonly supplies: Supplies, pub readonly strokes: List<Stroke> }
  claim @strokes.sum(drops) <= @supplies.ink
  claim @strokes.size <= 8
  claim every stroke in @strokes { @supplies.markers.has(stroke.marker) }
  // An empty line would count as one of the eight, and could never be erased.
  claim every stroke in @strokes { stroke.path.size > 0 }

fn drops(stroke: Stroke) -> Int { stroke.path.size }

pub fn Drawing.new(take supplies: Supplies) -> Drawing { Drawing { supplies, strokes: [] } }

pub fn Drawing.ink_used(self) -> Int {
  claim result == @strokes.sum(stroke => stroke.path.size)

  @strokes.sum(drops)
}

pub fn Drawing.ink_left(self) -> Int { @supplies.ink - @ink_used() }
pub fn Drawing.lines_left(self) -> Int { max_lines - @strokes.size }

// Draws as much of the stroke as there's ink for.
pub fn Drawing.add(edit self, take stroke: Stroke) {
  spec length = min(old stroke.path.size, old @supplies.ink - old @ink_used())
  spec is_allowed = old @strokes.size < 8 and old @supplies.markers.has(stroke.marker)
  claim never panics
  claim @supplies == old @supplies
  claim @ink_used() == old @ink_used() + (if is_allowed { length } else { 0 })

  // The start of that very line goes on top, and the others stay as they were.
  claim if is_allowed and length > 0 {
    @strokes.last() is some(top)
      and @strokes == old @strokes + [top]
      and top.marker == old stroke.marker
      and top.path == (old stroke.path)[..length]
  } else {
    @strokes == old @strokes
  }

  stroke.path.truncate(@ink_left())
  if stroke.path.is_empty() or @lines_left() == 0 { return }
  if @supplies.markers.has(stroke.marker) { @strokes.push(stroke) }
}

// The topmost stroke that covers this cell.
pub fn Drawing.stroke_at(self, cell: Cell) -> Int? {
  claim (result is none) == every stroke in @strokes { not stroke.covers(cell) }
  claim if result is some(index) {
    0 <= index < @strokes.size
      and @strokes[index].covers(cell)
      and every above in index + 1..@strokes.size { not @strokes[above].covers(cell) }
  }

  @strokes.find_last_where(stroke => stroke.covers(cell))
}

// Takes away a whole line, and gives its ink back.
pub fn Drawing.erase_at(edit self, cell: Cell) {
  claim never panics
  claim @supplies == old @supplies
  claim if (old self).stroke_at(cell) is some(index) {
    @strokes == (old @strokes)[..index] + (old @strokes)[index + 1..]
      and @ink_left() == old @ink_left() + (old @strokes)[index].path.size
  } else {
    @strokes == old @strokes
  }

  // A line that the eraser didn't touch is never lost.
  claim every stroke in old @strokes { stroke.covers(cell) or @strokes.has(stroke) }

  if @stroke_at(cell) is some(index) { _ = @strokes.remove(index) }
}

// Puts a line in the place of another, whose ink it may reuse. Unlike a new line, it's never cut
// short, so if it doesn't fit the supplies, nothing changes.
pub fn Drawing.replace(edit self, index: Int, take stroke: Stroke) {
  require 0 <= index < @strokes.size
  spec extra_ink = old stroke.path.size - (old @strokes)[index].path.size
  spec fits = old stroke.path.size > 0
    and extra_ink <= old @ink_left()
    and old @supplies.markers.has(stroke.marker)
  claim never panics
  claim @supplies == old @supplies and @strokes.size == old @strokes.size
  claim @strokes[index] == if fits { old stroke } else { (old @strokes)[index] }
  claim @ink_used() == old @ink_used() + (if fits { extra_ink } else { 0 })

  // No other line changes, or moves above or below another.
  claim every other in 0..@strokes.size {
    other == index or @strokes[other] == (old @strokes)[other]
  }

  if stroke.path.is_empty() or stroke.path.size > @ink_for(index) { return }
  if @supplies.markers.has(stroke.marker) { @strokes[index] = stroke }
}

// The most ink that one of the lines could have.
pub fn Drawing.ink_for(self, index: Int) -> Int { @ink_left() + @strokes[index].path.size }

// Partway through copying a drawing, there's ink enough for its next line.
pub proof fn next_line_fits(part: Drawing, whole: Drawing) {
  require part.supplies == whole.supplies and part.strokes.size < whole.strokes.size
  require part.strokes == whole.strokes[..part.strokes.size]
  claim whole.strokes[part.strokes.size].path.size <= part.ink_left()
}
