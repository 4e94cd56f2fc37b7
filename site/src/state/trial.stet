// The deck that was dropped, until the player goes back to drawing. The clerk's work is settled at
// once, and then played out.
import ../rules/rebuild { rebuild }
import ../rules/report { Report }
import ../rules/slices { Slice }

pub type Phase = drawing | falling | stacking | done

pub var outcome: Report? = none
pub var seed = 0

// In cards, with a fraction for the one on its way. While it goes from 0 to 1, the others fall.
pub var stack_height = 0.0

// The place in the stack that's under the clerk's glass, once he has finished.
pub var inspected = 1

live cards = @outcome?.rebuilt.order.size else 1
pub live stacked = @stack_height.floor().to_int_clamped(1, @cards)

pub live phase: Phase = if @outcome is none {
  :drawing
} else if @stack_height < 1.0 {
  :falling
} else if @stacked < @cards {
  :stacking
} else {
  :done
}

live place_in_view = if @phase == :done { @inspected } else { max(1, @stacked - 1) }
pub live comparison = if @phase == :falling { none } else { @outcome?.explain(@place_in_view) }

pub fn start(deck: [Slice]) {
  @seed = Random.below(1_000_000)
  found = Report(rebuild(deck, @seed))
  @inspected = found.first_fault else 1
  @outcome = found
  @stack_height = 0.0
  if Window.matches_media("(prefers-reduced-motion: reduce)") { skip_to_end() }
}

task play {
  run while @phase is :falling | :stacking

  var last_frame = await Window.next_frame()
  loop {
    now = await Window.next_frame()

    // A hidden tab gets no frames, so a long gap counts as a short one.
    seconds = min(now - last_frame, 100.0) / 1000.0
    @stack_height = min(@stack_height + cards_per_second() * seconds, F64(@cards))
    last_frame = now
  }
}

// The clerk starts slowly enough to follow, and stops to frown at his first fault.
fn cards_per_second() -> F64 {
  if @phase == :falling or @outcome?.first_fault == @stacked - 1 { return 0.7 }
  min(1.5 * @stack_height, 11.0)
}

pub fn skip_to_end() { @stack_height = F64(@cards) }

// The top card isn't chosen, so it has nothing to explain.
pub fn inspect(place: Int) {
  if @phase == :done { @inspected = place.clamp(1, @cards - 1) }
}

pub fn dismiss() { @outcome = none }
