// The clerk's corner of the page: what he says, and the button that moves the game on.
import icons { Icon }
import ../rules/jobs { Job }
import ../rules/report { Comparison, Report }
import ../state/hand
import ../state/margin
import ../state/desk
import ../state/game
import ../state/trial { Phase }
import ./loupe { Loupe }
import ./stars { Stars }
import ./portrait { Mood, Portrait }

data Headline { mood: Mood, title: Text, detail: Text }

live saying = if trial.outcome is some(outcome) { on_trial(outcome) } else { on_drawing() }

fn on_drawing() -> Headline {
  if not margin.is_in_use {
    Headline { mood: :calm, title: "The clerk", detail: "Ready when you are." }
  } else if margin.doubts.is_empty() {
    Headline { mood: :pleased, title: "No doubts", detail: "I can sort that. Drop it!" }
  } else {
    title = margin.doubts.size.with_noun("doubt", "doubts")
    Headline { mood: :puzzled, title, detail: "See my marks in the margin." }
  }
}

fn on_trial(outcome: Report) -> Headline {
  match trial.phase {
    :falling => Headline { mood: :startled, title: "Whoops!", detail: "There goes the deck." }
    :stacking => Headline {
      mood: if trial.comparison?.fault is none { :calm } else { :puzzled },
      title: "Sorting…",
      detail: "Looking for the closest match.",
    }
    else => on_verdict(outcome)
  }
}

fn on_verdict(outcome: Report) -> Headline {
  detail = "{outcome.ties().with_noun("tie", "ties")}, {outcome.misplaced()} cards out of place"
  match outcome.first_fault {
    none => Headline { mood: :pleased, title: "Restored!", detail }
    some(place) => {
      title = if outcome.faults[place] == :tie { "Failed on a tie" } else { "Out of order" }
      Headline { mood: :puzzled, title, detail }
    }
  }
}

table button_label(phase: Phase) -> Str {
  :drawing              => "Drop the deck"
  :falling or :stacking => "Skip to the end"
  :done                 => "Keep drawing"
}

pub view Office() {
  <section class="office" aria-label="The clerk">
    <Buttons/>
    <div class="speaker">
      <Portrait mood={@saying.mood}/>
      <div class="verdict {@saying.mood.name}" role="status">
        <h2>{@saying.title}</h2>
        <p>{@saying.detail}</p>
      </div>
    </div>
    if game.is_won { <Award/> }
    if trial.outcome is some(outcome) {
      <Findings outcome={outcome}/>
    } else if margin.comparison is some(comparison) and margin.position is some(position) {
      <Doubts comparison={comparison} position={position}/>
    } else {
      <Welcome/>
    }
  </section>
}

// The first button stays in place, so that it keeps the focus from one drop to the next. A double
// click on it counts once, or it would skip what it had just started.
view Buttons() {
  next_job = if game.is_won { desk.job.next() } else { none }

  <div class="buttons">
    <button class.primary={next_job is none} on.click={if event.click_count < 2 { game.move_on() }}>
      {button_label(trial.phase)}
    </button>
    if next_job is some(job) {
      <button class="primary" on.click={if event.click_count < 2 { game.open(job) }}>
        "Next job"
      </button>
    }
  </div>
}

view Welcome() {
  <p>
    "I start from the top card, and keep taking whichever card's edge looks most like the last."
  </p>
  <p>"If two match equally well, your drawing has failed."</p>
}

view Findings(outcome: Report) {
  comparison = trial.comparison else return

  <Loupe deck={outcome.rebuilt.deck} comparison={comparison}/>
  if trial.phase == :done {
    <input
      type="range"
      aria-label="Place in the stack"
      min="2"
      max={desk.job.cards}
      value={trial.inspected + 1}
      on.input={trial.inspect(value - 1)}
    />
  }
  <p class="remark">{comparison.remark}</p>
}

view Doubts(comparison: Comparison, position: Int) {
  <Loupe deck={hand.marked_deck} comparison={comparison}/>
  <div class="stepper">
    <button class="ghost icon small" aria-label="Previous doubt" on.click={margin.step(-1)}>
      <Icon name={icons.chevron_up}/>
    </button>
    <span class="eyebrow">"Doubt {position + 1} of {margin.doubts.size}"</span>
    <button class="ghost icon small" aria-label="Next doubt" on.click={margin.step(1)}>
      <Icon name={icons.chevron_down}/>
    </button>
  </div>
  <p class="remark">{comparison.remark}</p>
}

view Award() {
  ink = desk.drawn.ink_used()
  stars = desk.job.stars(ink)
  target = if stars == 1 { desk.job.tidy_ink } else { desk.job.thrifty_ink }

  <div class="award">
    <Stars count={stars}/>
    <p>
      "{ink} drops of ink. "
      if stars == 3 { "Fine work." } else { "Save {ink - target} for another star." }
    </p>
  </div>
  if Job.all.all(job => desk.progress.stars(job) > 0) {
    total = Job.all.sum(job => desk.progress.stars(job))
    <p class="finale">
      "Every deck in the building is safe! You have {total} of {3 * Job.all.size} stars."
    </p>
  }
}
