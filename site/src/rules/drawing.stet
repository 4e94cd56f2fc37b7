// The player's lines, and the limits on them.
import ./slices { Marker }
import ./strokes { Cell, Stroke }

pub const max_lines = 8

// What the player is given to draw with. The markers share the ink, which is counted in drops.
pub data Supplies { ink: Size, markers: List<Marker> }

pub type Drawing { pub readonly supplies: Supplies, pub readonly strokes: List<Stroke> }
  claim @strokes.sum(drops) <= @supplies.ink
  claim @strokes.size <= max_lines
  claim every stroke in @strokes { @supplies.markers.has(stroke.marker) }

fn drops(stroke: Stroke) -> Int { stroke.path.size }

pub fn Drawing.new(take supplies: Supplies) -> Drawing { Drawing { supplies, strokes: [] } }

pub fn Drawing.ink_used(self) -> Int { @strokes.sum(drops) }
pub fn Drawing.ink_left(self) -> Int { @supplies.ink - @ink_used() }
pub fn Drawing.lines_left(self) -> Int { max_lines - @strokes.size }

// Draws as much of the stroke as there's ink for.
pub fn Drawing.add(edit self, take stroke: Stroke) {
  spec length = min(old stroke.path.size, old @ink_left())
  spec is_allowed = old @lines_left() > 0 and old @supplies.markers.has(stroke.marker)
  claim @supplies == old @supplies
  claim @ink_used() == old @ink_used() + (if is_allowed { length } else { 0 })

  stroke.path.truncate(@ink_left())
  if stroke.path.is_empty() or @lines_left() == 0 { return }
  if @supplies.markers.has(stroke.marker) { @strokes.push(stroke) }
}

// The topmost stroke that covers this cell.
pub fn Drawing.stroke_at(self, cell: Cell) -> Int? {
  @strokes.find_last_where(stroke => stroke.covers(cell))
}

// Takes away a whole line, and gives its ink back.
pub fn Drawing.erase_at(edit self, cell: Cell) {
  claim @supplies == old @supplies

  if @stroke_at(cell) is some(index) { _ = @strokes.remove(index) }
}
