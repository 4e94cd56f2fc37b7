// The Adjust tool's controls. They go under the deck, so that they never shift it.
import icons { Icon }
import ../rules/adjustment { Offset, Part, Refusal }
import ../rules/strokes { Cell }
import ../state/adjuster
import ../state/desk
import ../state/game
import ../state/hand

live description: Text = if desk.picked is some(index) and adjuster.line is some(line) {
  ends = "{place_of(line.start())} to {place_of(line.end())}"
  ink = line.path.size.with_noun("drop", "drops")
  "Line {index + 1} of {desk.drawn.strokes.size}: {line.marker.name}, {ends}, {ink}"
} else {
  "No line is picked."
}

// Room is kept for the longest of each text, so that none moves a button by wrapping.
const longest_description = "Line 8 of 8: blue, (40, 48) to (40, 48), 240 drops"
const longest_excuse = excuse(:off_deck)

fn place_of(cell: Cell) -> Text { "({cell.column + 1}, {cell.card + 1})" }

table name_of(part: Part) -> Str {
  :start => "Start"
  :end   => "End"
  :whole => "Whole line"
}

table excuse(refusal: Refusal?) -> Str {
  none             => ""
  some(:off_deck)  => "The line would leave the deck."
  some(:ends_meet) => "The line's ends would meet."
  some(:no_ink)    => "There isn't enough ink."
}

pub view Controls() {
  if hand.tool != :adjust { return }

  <fieldset
    class="controls"
    aria-label="Adjust a line"
    disabled={not game.is_drawing}
    data-longest-description={longest_description}
    data-longest-excuse={longest_excuse}
  >
    <p class="picked" role="status">{@description}</p>
    <p class="refusal" role="status">{excuse(adjuster.refusal)}</p>
    <fieldset class="group lines" aria-label="Lines" disabled={desk.drawn.strokes.is_empty()}>
      <button class="ghost small" on.click={adjuster.step(-1)}>"Previous line"</button>
      <button class="ghost small" on.click={adjuster.step(1)}>"Next line"</button>
    </fieldset>
    <fieldset class="group parts" aria-label="What to nudge" disabled={desk.picked is none}>
      for part in Part.all {
        <button
          class="ghost small"
          aria-pressed={desk.picked is not none and part == adjuster.part}
          on.click={adjuster.choose(part)}
        >
          {name_of(part)}
        </button>
      }
    </fieldset>
    <fieldset class="group arrows" aria-label="Nudge" disabled={desk.picked is none}>
      <Arrow way="left" icon={icons.arrow_left} offset={Offset { across: -1 }}/>
      <Arrow way="up" icon={icons.arrow_up} offset={Offset { down: -1 }}/>
      <Arrow way="down" icon={icons.arrow_down} offset={Offset { down: 1 }}/>
      <Arrow way="right" icon={icons.arrow_right} offset={Offset { across: 1 }}/>
    </fieldset>
  </fieldset>
}

view Arrow(way: Str, icon: icons.Drawing, offset: Offset) {
  <button class="ghost icon small" aria-label="Nudge {way}" on.click={adjuster.nudge(offset)}>
    <Icon name={icon}/>
  </button>
}
