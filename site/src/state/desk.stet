// The job that's on the desk, and the player's drawing for it.
import storage
import ../rules/drawing { Drawing }
import ../rules/jobs { Job }
import ../rules/record { Record }
import ../rules/strokes { Cell, Stroke }

live saved = storage.slot("stripe-the-deck", Record {})
pub live progress = @saved.value

// A returning player starts at the first job that they haven't done.
pub var job: Job = Job.all.first_where(each_job => @saved.value.stars(each_job) == 0) else :rocket

pub live drawn = @progress.drawing(@job)
pub live true_order: List<Int> = List.filled_by(@job.cards, card => card)
pub live blank_deck = @job.blank_deck()

pub fn open(chosen: Job) { @job = chosen }

pub fn add(stroke: Stroke) { change(it => it.add(stroke)) }
pub fn erase_at(cell: Cell) { change(it => it.erase_at(cell)) }

pub fn note_win() {
  (won, ink) = (@job, @drawn.ink_used())
  @saved.change(it => it.note_win(won, ink))
}

fn change(make_change: fn(edit Drawing)) {
  var changed = copy @drawn
  make_change(edit changed)
  save(changed)
}

fn save(changed: Drawing) {
  current = @job
  @saved.change(it => it.keep(current, changed))
}
