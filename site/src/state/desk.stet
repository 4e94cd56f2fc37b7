// The job that's on the desk, and the player's drawing for it.
import storage
import extra/undo
import ../rules/drawing { Drawing }
import ../rules/jobs { Job }
import ../rules/record { Record }
import ../rules/strokes { Cell, Stroke }

var history = undo.History<Drawing>.new()
live saved = storage.slot("stripe-the-deck", Record(), on.outside_change: @history.clear())
pub live progress = @saved.value

// A returning player starts at the first job that they haven't done.
pub var job: Job = Job.all.first_where(each_job => @saved.value.stars(each_job) == 0) else :rocket

pub live drawn = @progress.drawing(@job)
pub live true_order: List<Int> = List.filled_by(@job.cards, card => card)
pub live blank_deck = @job.blank_deck()
pub live can_undo = @history.can_undo()
pub live can_redo = @history.can_redo()

pub fn open(chosen: Job) {
  @job = chosen
  @history.clear()
}

// A new line takes nothing away, so it can go on top of lines that the player hasn't seen.
pub fn add(stroke: Stroke) {
  @saved.read_again()
  change(it => it.add(stroke))
}

pub fn erase_at(cell: Cell) { change(it => it.erase_at(cell)) }
pub fn clear() { change(it => it = Drawing(it.supplies)) }

pub fn go_back() {
  var earlier = copy @drawn
  if @history.undo(edit earlier) { save(earlier) }
}

pub fn go_forward() {
  var later = copy @drawn
  if @history.redo(edit later) { save(later) }
}

pub fn note_win() {
  (won, ink) = (@job, @drawn.ink_used())
  @saved.change(it => it.note_win(won, ink))
}

fn change(make_change: fn(edit Drawing)) {
  var changed = copy @drawn
  make_change(edit changed)
  if changed == @drawn { return }
  @history.record(@drawn)
  save(changed)
}

// If another tab has changed the drawing unheard, this only brings that change onto the desk.
fn save(changed: Drawing) {
  (current, seen) = (@job, @drawn)
  _ = @saved.change(it => it.keep(current, seen, changed))
}
