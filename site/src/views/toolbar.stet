// The markers, the tools and the ink that's left.
import icons { Icon }
import ../rules/drawing
import ../state/desk
import ../state/game
import ../state/hand

pub view Toolbar() {
  <fieldset class="toolbar" aria-label="Drawing tools" disabled={not game.is_drawing}>
    <div class="group">
      <Choice label="Red" is_chosen={hand.marker == :red} on.click={hand.pick_marker(:red)}>
        <span class="cap red"></span>
      </Choice>
      <Choice
        label="Blue"
        is_chosen={hand.marker == :blue}
        disabled={not desk.job.has_blue}
        on.click={hand.pick_marker(:blue)}
      >
        <span class="cap blue"></span>
      </Choice>
    </div>
    <div class="group">
      <Choice label="Ruler" is_chosen={hand.tool == :ruler} on.click={hand.pick_tool(:ruler)}>
        <Icon name={icons.ruler}/>
      </Choice>
      <Choice
        label="Freehand"
        is_chosen={hand.tool == :freehand}
        on.click={hand.pick_tool(:freehand)}
      >
        <Icon name={icons.signature}/>
      </Choice>
      <Choice label="Eraser" is_chosen={hand.tool == :eraser} on.click={hand.pick_tool(:eraser)}>
        <Icon name={icons.eraser}/>
      </Choice>
    </div>
    <Inkwell/>
  </fieldset>
}

view Choice(label: Str, is_chosen: Bool, children: view(), ...button) {
  <button class="ghost small" aria-label={label} aria-pressed={is_chosen} ...>
    children()
    <span class="name">{label}</span>
  </button>
}

view Inkwell() {
  <div class="inkwell">
    <span>"Ink {hand.preview.ink_used()}/{desk.job.ink}"</span>
    <span>"Lines {hand.preview.strokes.size}/{drawing.max_lines}"</span>
    <div class="gauge">
      <div class="used" style.width="{100 * hand.preview.ink_used() / desk.job.ink}%"></div>
    </div>
  </div>
}
