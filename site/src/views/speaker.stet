// The clerk's face, and how he says that things stand.
import ../rules/report { Report }
import ../state/margin
import ../state/trial
import ./portrait { Mood, Portrait }

data Headline { mood: Mood, title: Text, detail: Text }

live saying = if trial.outcome is some(outcome) { on_trial(outcome) } else { on_drawing() }

fn on_drawing() -> Headline {
  if not margin.is_in_use {
    Headline { mood: :calm, title: "The clerk", detail: "Ready when you are." }
  } else if margin.doubts.is_empty() {
    Headline { mood: :pleased, title: "No doubts", detail: "I can sort that. Drop it!" }
  } else {
    title = margin.doubts.size.with_noun("doubt", "doubts")
    Headline { mood: :puzzled, title, detail: "See my marks in the margin." }
  }
}

fn on_trial(outcome: Report) -> Headline {
  match trial.phase {
    :falling => Headline { mood: :startled, title: "Whoops!", detail: "There goes the deck." }
    :stacking => Headline {
      mood: if trial.comparison?.fault is none { :calm } else { :puzzled },
      title: "Sorting…",
      detail: "Looking for the closest match.",
    }
    else => on_verdict(outcome)
  }
}

fn on_verdict(outcome: Report) -> Headline {
  detail = "{outcome.ties().with_noun("tie", "ties")}, {outcome.misplaced()} cards out of place"
  match outcome.first_fault {
    none => Headline { mood: :pleased, title: "Restored!", detail }
    some(place) => {
      title = if outcome.faults[place] == :tie { "Failed on a tie" } else { "Out of order" }
      Headline { mood: :puzzled, title, detail }
    }
  }
}

pub view Speaker() {
  <div class="speaker">
    <Portrait mood={@saying.mood}/>
    <div class="verdict {@saying.mood.name}" role="status">
      <h2>{@saying.title}</h2>
      <p>{@saying.detail}</p>
    </div>
  </div>
}
