// The job that's on the desk, and the player's drawing for it.
import extra/undo { History }
import ../rules/drawing { Drawing }
import ../rules/jobs { Job }
import ../rules/strokes { Cell, Stroke }
import ./save

// A drawing, and the line that was adjusted to make it, if that's how it was made.
data Version { drawing: Drawing, adjusted: Int? = none }

// This tab's changes to one job, and the drawing that they left.
data Trail { history: History<Version>, latest: Version }

// One of the lines, by its place in a drawing.
data Pick { index: Int, drawing: Drawing }

var latest_pick: Pick? = none
var trails = Map<Job, Trail>()

// A returning player starts at the first job that they haven't done.
pub var job: Job = Job.all.first_where(each_job => save.record.stars(each_job) == 0) else :rocket

pub live drawn = save.record.drawing(@job)
pub live best_drawing = save.record.best_drawing(@job)
pub live true_order: List<Int> = List.filled_by(@job.cards, card => card)
pub live blank_deck = @job.blank_deck()

// A pick is only good for its own drawing, so that it can never pass to another line.
pub live picked: Int? = if @latest_pick is some(it) and it.drawing == @drawn {
  it.index
} else {
  none
}

// Once another tab has changed the drawing, going back would take away its work.
live trail = if @trails.get(@job) is some(own) and own.latest.drawing == @drawn {
  own
} else {
  Trail { history: History<Version>.new(), latest: Version { drawing: @drawn } }
}

pub live can_undo = @trail.history.can_undo()
pub live can_redo = @trail.history.can_redo()
pub live can_restore_best = @best_drawing is not none and @best_drawing != @drawn

// Once another tab has ended the pick, it stays ended even if that tab puts the drawing back.
task forget_ended_pick {
  run while @latest_pick is not none and @picked is none

  @latest_pick = none
}

pub fn open(chosen: Job) {
  pick(none)
  @job = chosen
}

pub fn pick(line: Int?) {
  @latest_pick = line.map(index => Pick { index, drawing: @drawn })
}

// A new line takes nothing away, so it can go on top of lines that the player hasn't seen.
pub fn add(stroke: Stroke) {
  save.catch_up()
  change(it => it.add(stroke))
}

pub fn erase_at(cell: Cell) { change(it => it.erase_at(cell)) }
pub fn clear() { change(it => it = Drawing(it.supplies)) }

// Another tab may have a better win by now, or lines that the player hasn't seen and mustn't lose.
pub fn restore_best() {
  seen = @drawn
  save.catch_up()
  if @drawn == seen and @best_drawing is some(kept) { change(it => it = kept) }
}

pub fn adjust_picked(stroke: Stroke) {
  index = @picked else return
  change(it => it.replace(index, stroke), adjusted: index)
}

pub fn go_back() {
  var next = copy @trail
  if next.history.undo(edit next.latest) { take_step(next, @trail.latest.adjusted) }
}

pub fn go_forward() {
  var next = copy @trail
  if next.history.redo(edit next.latest) { take_step(next, next.latest.adjusted) }
}

fn change(make_change: fn(edit Drawing), adjusted: Int? = none) {
  var changed = copy @drawn, next = copy @trail
  make_change(edit changed)
  if changed == @drawn { return }
  next.history.change(edit next.latest, it => it = Version { drawing: changed, adjusted })
  take_step(next, adjusted)
}

// If another tab has changed the drawing unheard, this only brings that change onto the desk.
// The pick lasts only if the step makes or unmakes an adjustment of that very line.
fn take_step(next: Trail, adjusted: Int?) {
  (seen, was_picked) = (@drawn, @picked)
  is_kept = save.keep(@job, seen, next.latest.drawing)
  if is_kept { @trails[@job] = next }
  pick(if is_kept and adjusted == was_picked { was_picked } else { none })
}
