// The markers, the tools and the ink that's left.
import icons { Icon }
import ../rules/drawing
import ../state/commands
import ../state/desk
import ../state/game
import ../state/hand
import ../state/save
import ./stars { Prize }

pub view Toolbar() {
  <fieldset class="toolbar" aria-label="Drawing tools" disabled={not game.is_drawing}>
    <div class="group">
      <Choice label="Red" is_chosen={hand.marker == :red} on.click={hand.pick_marker(:red)}>
        <span class="cap red"></span>
      </Choice>
      <Choice
        label="Blue"
        is_chosen={hand.marker == :blue}
        disabled={not desk.job.has_blue}
        on.click={hand.pick_marker(:blue)}
      >
        <span class="cap blue"></span>
      </Choice>
    </div>
    <div class="group">
      <Choice label="Ruler" is_chosen={hand.tool == :ruler} on.click={hand.pick_tool(:ruler)}>
        <Icon name={icons.ruler}/>
      </Choice>
      <Choice
        label="Freehand"
        is_chosen={hand.tool == :freehand}
        on.click={hand.pick_tool(:freehand)}
      >
        <Icon name={icons.signature}/>
      </Choice>
      <Choice label="Eraser" is_chosen={hand.tool == :eraser} on.click={hand.pick_tool(:eraser)}>
        <Icon name={icons.eraser}/>
      </Choice>
      <Choice label="Adjust" is_chosen={hand.tool == :adjust} on.click={hand.pick_tool(:adjust)}>
        <Icon name={icons.move}/>
      </Choice>
    </div>
    <Inkwell/>
    <div class="group">
      <Edit label="Undo" icon={icons.undo_2} move={:undo} disabled={not desk.can_undo}/>
      <Edit label="Redo" icon={icons.redo_2} move={:redo} disabled={not desk.can_redo}/>
      <Edit
        label="Clear"
        icon={icons.trash_2}
        move={:clear}
        disabled={desk.drawn.strokes.is_empty()}
      />
    </div>
  </fieldset>
}

view Choice(label: Str, is_chosen: Bool, children: view(), ...button) {
  <button class="ghost small" aria-label={label} aria-pressed={is_chosen} ...>
    children()
    <span class="name">{label}</span>
  </button>
}

view Edit(label: Str, icon: icons.Drawing, move: commands.Move, ...button) {
  <button
    class="ghost icon small"
    aria-label={label}
    data-tip={label}
    on.click={commands.run(move)}
    ...
  >
    <Icon name={icon}/>
  </button>
}

view Inkwell() {
  <div class="inkwell">
    <span>"Ink {hand.preview.ink_used()}/{desk.job.ink}"</span>
    <span>"Lines {hand.preview.strokes.size}/{drawing.max_lines}"</span>
    <div class="gauge">
      <div class="used" style.width="{100 * hand.preview.ink_used() / desk.job.ink}%"></div>
      <Target count={3} ink={desk.job.thrifty_ink}/>
      <Target count={2} ink={desk.job.tidy_ink}/>
    </div>
  </div>
}

// Marks the most ink that earns this many stars.
view Target(count: Int, ink: Int) {
  label = "{count} stars within {ink} drops"

  <span
    class="target"
    class.lost={hand.preview.ink_used() > ink}
    style.left="{100 * ink / desk.job.ink}%"
    role="img"
    aria-label={label}
    data-tip={label}
  >
    <Prize count={count} earned={save.record.stars(desk.job)}/>
  </span>
}
