// The rules in full, behind a button.
import icons { Icon }
import widgets/dialog
import widgets/shortcuts
import ../rules/drawing { max_lines }
import ../rules/slices { columns }
import ../state/commands

pub view Help() {
  var is_open = false

  <button
    class="ghost icon"
    aria-label="How to play"
    data-tip="How to play"
    on.click={@is_open = true}
  >
    <Icon name={icons.circle_question_mark}/>
  </button>
  if @is_open {
    <dialog.Dialog class="help" aria-labelledby="help-title" on.close={@is_open = false}>
      <div class="title">
        <h2 id="help-title">"How to stripe a deck"</h2>
        <button class="ghost icon" aria-label="Close" on.click={@is_open = false}>
          <Icon name={icons.x}/>
        </button>
      </div>
      <Rules/>
    </dialog.Dialog>
  }
}

view Rules() {
  <div class="rules">
    <p>
      "Programmers once drew a diagonal on a deck's edge, so that spilled cards could be put back "
      "in order. These decks have more cards than their {columns} columns, so a single diagonal "
      "leaves some of them looking the same."
    </p>
    <p>
      <b>"You "</b>
      "draw up to {max_lines} lines, with limited ink. The less you use, the more stars you get. "
      "Erasing a line gives its ink back."
    </p>
    <p>
      <b>"The clerk "</b>
      "knows only the top card. He counts the columns where each loose card differs from the last "
      "one stacked, skips any with coffee on either card, and takes the card with the fewest."
    </p>
    <p>
      <b>"Your drawing fails "</b>
      "on a " <b class="tie">"● tie"</b> ", even if he guesses right, or on a "
      <b class="wrong">"◄ wrong card"</b> ". Click a mark in the margin to see what he saw."
    </p>
    <p>
      <b>"Adjust "</b>
      "picks the line that you press, and Previous line and Next line reach a buried one. Drag it, or "
      "the round handle on its start or the square one on its end. Or choose Start, End or Whole line, "
      "and nudge that with the arrows. Moving an end makes a line straight. Red and Blue recolor it."
    </p>
    <p>
      <b>"Back to best "</b>
      "brings back the drawing that won the job with the least ink, so you can safely try for "
      "another star. Undo returns to the one that you had."
    </p>
    <p>
      <b>"By keyboard, "</b>
      "tab to the deck. The arrows move the marker, faster with Shift, and Enter starts and ends a line. "
      "With Adjust, Enter picks a line, and the arrows then nudge it."
    </p>
    <shortcuts.Sheet commands={commands.all}/>
  </div>
}
