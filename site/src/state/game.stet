// The moves that concern more than one of the desk, the hand and the trial.
import ../rules/deck
import ../rules/jobs { Job }
import ../rules/strokes { Cell }
import ./desk
import ./hand
import ./margin
import ./save
import ./trial

pub live is_drawing = trial.phase == :drawing
pub live is_won = trial.phase == :done and trial.outcome?.is_restored() == true

// A verdict is always about the finished lines on the desk, and this job's stains.
tested claim if trial.outcome is some(outcome) {
  outcome.rebuilt.deck == deck.marked(desk.job.blank_deck(), desk.drawn.strokes)
}

tested claim if @is_won {
  save.record.stars(desk.job) >= desk.job.stars(desk.drawn.ink_used())
}

task award_stars {
  run while @is_won

  save.note_win(desk.job, desk.drawn)
}

// Another tab can change the drawing, and a verdict is only good for the one that was dropped.
task dismiss_stale_verdict {
  restart on desk.drawn

  trial.dismiss()
}

pub fn open(job: Job) {
  if job == desk.job { return }
  hand.withdraw()
  trial.dismiss()
  desk.open(job)
}

pub fn back_to_best() {
  hand.cancel()
  desk.restore_best()
}

pub fn move_on() {
  match trial.phase {
    :drawing => drop_deck()
    :falling | :stacking => trial.skip_to_end()
    :done => trial.dismiss()
  }
}

fn drop_deck() {
  hand.withdraw()
  margin.start_watching()
  trial.start(hand.marked_deck)
}

pub fn press(cell: Cell) {
  if @is_drawing {
    margin.look_at(cell.card)
    hand.press(cell)
  } else {
    trial.inspect(cell.card)
  }
}
