// The clerk's corner of the page: what he says, and the button that moves the game on.
import icons { Icon }
import ../rules/report { Comparison, Report }
import ../state/desk
import ../state/game
import ../state/hand
import ../state/margin
import ../state/trial { Phase }
import ./award { Award }
import ./loupe { Loupe }
import ./speaker { Speaker }

table button_label(phase: Phase) -> Str {
  :drawing              => "Drop the deck"
  :falling or :stacking => "Skip to the end"
  :done                 => "Keep drawing"
}

pub view Office() {
  <section
    class="office"
    class.watching={game.is_drawing and margin.is_watching}
    aria-label="The clerk"
  >
    <Buttons/>
    <Speaker/>
    if game.is_won { <Award/> }
    if trial.outcome is some(outcome) {
      <Findings outcome={outcome}/>
    } else if margin.comparison is some(comparison) and margin.position is some(position) {
      <Doubts comparison={comparison} position={position}/>
    } else {
      <Welcome/>
    }
  </section>
}

// The first button stays in place, so that it keeps the focus from one drop to the next. A double
// click on it counts once, or it would skip what it had just started.
view Buttons() {
  next_job = if game.is_won { desk.job.next() } else { none }

  <div class="buttons">
    <button class.primary={next_job is none} on.click={if event.click_count < 2 { game.move_on() }}>
      {button_label(trial.phase)}
    </button>
    if next_job is some(job) {
      <button class="primary" on.click={if event.click_count < 2 { game.open(job) }}>
        "Next job"
      </button>
    }
  </div>
}

view Welcome() {
  <p>
    "I start from the top card, and keep taking whichever card's edge looks most like the last."
  </p>
  <p>"If two match equally well, your drawing has failed."</p>
}

view Findings(outcome: Report) {
  comparison = trial.comparison else return

  <Loupe deck={outcome.rebuilt.deck} comparison={comparison}/>
  if trial.phase == :done {
    <input
      type="range"
      aria-label="Place in the stack"
      min="2"
      max={desk.job.cards}
      value={trial.inspected + 1}
      on.input={trial.inspect(value - 1)}
    />
  }
  <p class="remark">{comparison.remark}</p>
}

view Doubts(comparison: Comparison, position: Int) {
  <Loupe deck={hand.marked_deck} comparison={comparison}/>
  <div class="stepper">
    <button class="ghost icon small" aria-label="Previous doubt" on.click={margin.step(-1)}>
      <Icon name={icons.chevron_up}/>
    </button>
    <span class="eyebrow">"Doubt {position + 1} of {margin.doubts.size}"</span>
    <button class="ghost icon small" aria-label="Next doubt" on.click={margin.step(1)}>
      <Icon name={icons.chevron_down}/>
    </button>
  </div>
  <p class="remark">{comparison.remark}</p>
}
