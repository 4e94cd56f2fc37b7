// The deck that was dropped, until the player goes back to drawing.
import ../rules/rebuild { rebuild }
import ../rules/report { Report }
import ../rules/slices { Slice }

pub var outcome: Report? = none

// The place in the stack that's under the clerk's glass.
pub var inspected = 1

pub live comparison = @outcome.map(found => found.explain(@inspected))

pub fn start(deck: [Slice]) {
  found = Report(rebuild(deck, Random.below(1_000_000_000)))
  @inspected = found.first_fault else 1
  @outcome = found
}

// The top card isn't chosen, so it has nothing to explain.
pub fn inspect(place: Int) {
  found = @outcome else return
  @inspected = place.clamp(1, found.rebuilt.order.size - 1)
}

pub fn dismiss() { @outcome = none }
