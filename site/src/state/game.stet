// The moves that concern more than one of the desk, the hand and the trial.
import ../rules/adjustment { Part }
import ../rules/deck
import ../rules/jobs { Job }
import ../rules/strokes { Cell }
import ./adjuster
import ./desk
import ./hand
import ./margin
import ./save
import ./trial

pub live is_drawing = trial.phase == :drawing
pub live is_won = trial.phase == :done and trial.outcome?.is_restored() == true

// A verdict is always about the finished lines on the desk, and this job's stains.
tested claim if trial.outcome is some(outcome) {
  outcome.rebuilt.deck == deck.marked(desk.job.blank_deck(), desk.drawn.strokes)
}

tested claim if @is_won {
  save.record.stars(desk.job) >= desk.job.stars(desk.drawn.ink_used())
}

task award_stars {
  run while @is_won

  save.note_win(desk.job, desk.drawn)
}

// Another tab can change the drawing, and a verdict is only good for the one that was dropped.
task dismiss_stale_verdict {
  restart on desk.drawn

  trial.dismiss()
}

pub fn open(job: Job) {
  if job == desk.job { return }
  hand.withdraw()
  trial.dismiss()
  desk.open(job)
}

pub fn back_to_best() {
  hand.cancel()
  desk.restore_best()
}

pub fn move_on() {
  match trial.phase {
    :drawing => drop_deck()
    :falling | :stacking => trial.skip_to_end()
    :done => trial.dismiss()
  }
}

fn drop_deck() {
  hand.withdraw()
  margin.start_watching()
  trial.start(hand.marked_deck)
}

// Enter presses at the marker. A pointer presses on the deck, in the clerk's margin, or on a handle
// of the picked line, which may lie over either.
pub type Press = by_key | on_deck | in_margin | on_handle(Part)

// The cell is the one that's nearest to the press.
pub fn press(cell: Cell, kind: Press) {
  if not @is_drawing {
    trial.inspect(cell.card)
    return
  }

  margin.look_at(cell.card)
  match (hand.tool, kind) {
    (:ruler | :freehand, _) => hand.start_line(cell)
    (:eraser, :in_margin) => return
    (:eraser, _) => hand.erase_at(cell)
    (:adjust, :in_margin) => adjuster.pick(none)
    (:adjust, :by_key) => hand.pick_line_at(cell)
    (:adjust, :on_deck) => {
      hand.pick_line_at(cell)
      adjuster.grab(:whole)
    }
    (:adjust, :on_handle(part)) => adjuster.grab(part)
  }
}
