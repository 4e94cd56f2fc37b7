// The printer's paper. Each line lies level with the card that printed it.
import ../paint/stage { deck_height, deck_top, height }
import ../rules/printer
import ../state/desk
import ../state/game
import ../state/trial

live lines = printer.lines(desk.job)

// Until the deck is dropped, the paper shows faintly what it ought to print.
live printed: List<Int> = if trial.outcome is some(outcome) {
  outcome.rebuilt.order[..trial.stacked]
} else {
  desk.true_order
}

pub view Printout() {
  <svg
    class="printout"
    class.faint={trial.outcome is none}
    viewBox="0 0 270 {height}"
    role="img"
    aria-label="The picture that the deck prints"
  >
    <Paper/>
    <text class="caption" x="135" y="42">
      if trial.outcome is none { "THE DECK SHOULD PRINT" } else { "THE CLERK'S STACK PRINTS" }
    </text>
    for place, card in @printed key place {
      <text
        class="line"
        class.misplaced={card != place}
        x="24"
        y={stage.middle_of(place, desk.job.cards) + 3.0}
        textLength="222"
      >
        {@lines[card]}
      </text>
    }
    <text class="caption" x="135" y={height - 26.0}>"ONE LINE FROM EACH CARD"</text>
    if trial.phase == :done { <Stamp/> }
  </svg>
}

view Stamp() {
  <g class="stamp" class.passed={game.is_won}>
    <rect x="45" y="14" width="180" height="44" rx="6"/>
    <text x="135" y="46">
      if game.is_won { "APPROVED" } else { "REJECTED" }
    </text>
  </g>
}

view Paper() {
  band = deck_height / 11.0

  <rect width="270" height={height} fill="#f7f6ec"/>
  for row in 0..11 by 2 {
    <rect x="20" y={deck_top + F64(row) * band} width="230" height={band} fill="#dcebd7"/>
  }
  for x in [10, 260] {
    <path class="sprockets" d="M{x} 15 V{height}"/>
  }
}
