// The job that's on the desk, and the player's drawing for it.
import ../rules/drawing { Drawing }
import ../rules/jobs { Job }
import ../rules/strokes { Cell, Stroke }

pub var job = Job.rocket
pub var drawn = Drawing(Job.rocket.supplies())
pub live true_order: List<Int> = List.filled_by(@job.cards, card => card)
pub live blank_deck = @job.blank_deck()

pub fn open(chosen: Job) {
  @job = chosen
  @drawn = Drawing(chosen.supplies())
}

pub fn add(stroke: Stroke) { @drawn.add(stroke) }
pub fn erase_at(cell: Cell) { @drawn.erase_at(cell) }
