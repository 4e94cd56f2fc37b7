// The clerk's corner of the page: what he says, and the button that moves the game on.
import ../rules/report { Report }
import ../state/desk
import ../state/game
import ../state/trial
import ./loupe { Loupe }

pub view Office() {
  <section class="office" aria-label="The clerk">
    <Buttons/>
    if trial.outcome is some(outcome) { <Findings outcome={outcome}/> } else { <Welcome/> }
  </section>
}

// The first button stays in place, so that it keeps the focus from one drop to the next.
view Buttons() {
  next_job = if trial.outcome?.is_restored() == true { desk.job.next() } else { none }

  <div class="buttons">
    <button
      class.primary={next_job is none}
      on.click={if game.is_drawing { game.drop_deck() } else { trial.dismiss() }}
    >
      if game.is_drawing { "Drop the deck" } else { "Keep drawing" }
    </button>
    if next_job is some(job) {
      <button class="primary" on.click={game.open(job)}>"Next job"</button>
    }
  </div>
}

view Welcome() {
  <p>
    "I start from the top card, and take whichever card's edge looks most like it, again and again."
  </p>
  <p>"If two match equally well, your drawing has failed."</p>
}

view Findings(outcome: Report) {
  <div class="verdict">
    <h2>
      if outcome.is_restored() {
        "Restored!"
      } else if outcome.ties() > 0 {
        "Failed on a tie"
      } else {
        "Out of order"
      }
    </h2>
    <p>"{outcome.ties().with_noun("tie", "ties")}, {outcome.misplaced()} cards out of place"</p>
  </div>
  if trial.comparison is some(comparison) {
    <p class="remark">{comparison.remark}</p>
    <Loupe deck={outcome.rebuilt.deck} comparison={comparison}/>
    <input
      type="range"
      aria-label="Place in the stack"
      min="2"
      max={desk.job.cards}
      value={trial.inspected + 1}
      on.input={trial.inspect(value - 1)}
    />
  }
}
