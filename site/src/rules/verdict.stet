// Whether a drawing did its job, and if not, where it was ambiguous.
import ./clerk
import ./rebuild { Rebuilt, gap }
import ./slices { Slice }

// Looking for what follows `card`, the clerk finds `rival` at least as close as the true next card.
pub data Doubt { card: Int, rival: Int, fault: Fault }

// The place in the stack that he can't be trusted to fill.
pub fn Doubt.place(self) -> Int { @card + 1 }

// The next card is a strictly better match than any card below it.
pub spec fn is_clear(deck: [Slice], card: Int) -> Bool {
  every other in card + 2..deck.size { gap(deck, card, card + 1) < gap(deck, card, other) }
}

// What went wrong when the clerk filled a place in the stack.
pub type Fault = tie | wrong_card

pub fn fault_at(rebuilt: Rebuilt, place: Int) -> Fault? {
  require 1 <= place < rebuilt.order.size

  if rebuilt.tied_with(place) is not none { return :tie }
  if rebuilt.order[place] != rebuilt.order[place - 1] + 1 { return :wrong_card }
  none
}

// The first place at which the drawing failed. If there's none, the deck is restored.
pub fn first_fault(rebuilt: Rebuilt) -> Int? {
  // A deck that's out of order is never passed, and nor is one that took a lucky guess.
  claim if result is none {
    every place, card in rebuilt.order { card == place }
  }

  claim if result is none {
    every place in 1..rebuilt.order.size { rebuilt.tied_with(place) is none }
  }

  // The verdict depends on the drawing alone, and not on how the cards fell.
  claim (result is none) == every card in 0..rebuilt.deck.size - 1 { is_clear(rebuilt.deck, card) }

  for place in 1..rebuilt.order.size {
    invariant every done in 0..place { rebuilt.order[done] == done }
    invariant every card in 0..place - 1 { is_clear(rebuilt.deck, card) }

    if fault_at(rebuilt, place) is not none {
      proof fault_is_unclear(rebuilt, place)
      return place
    }
  }

  none
}

// If all went well until a fault, then the true next card was on the floor, and didn't win
// outright.
proof fn fault_is_unclear(rebuilt: Rebuilt, place: Int) {
  require 1 <= place < rebuilt.order.size
  require every done in 0..place { rebuilt.order[done] == done }
  require fault_at(rebuilt, place) is not none
  claim not is_clear(rebuilt.deck, place - 1)

  prove every later in place..rebuilt.order.size { rebuilt.order[later] >= place } by {
    if rebuilt.order[later] < place {
      count_of_repeated(rebuilt.order, rebuilt.order[later], later)
    }
  }

  prove rebuilt.order.count_of(place) == 1

  // So the true next card was among those that the clerk compared.
  prove any later in place..rebuilt.order.size { rebuilt.order[later] == place }
}

// What would go wrong after this card, if the clerk got that far.
pub fn doubt_after(deck: [Slice], card: Int) -> Doubt? {
  require 0 <= card < deck.size - 1
  claim (result is none) == is_clear(deck, card)

  if card + 2 == deck.size { return none }
  rival = card + 2 + clerk.closest(deck[card], deck[card + 2..])
  (to_next, to_rival) = (gap(deck, card, card + 1), gap(deck, card, rival))
  if to_next < to_rival { return none }
  Doubt { card, rival, fault: if to_next == to_rival { :tie } else { :wrong_card } }
}

// One mistake leads to others in a rebuilt deck. These are just the places that need mending.
pub fn doubts(deck: [Slice]) -> List<Doubt> {
  claim result.is_empty() == every card in 0..deck.size - 1 { is_clear(deck, card) }

  var found = List<Doubt>()
  for card in 0..deck.size - 1 {
    if doubt_after(deck, card) is some(doubt) { found.push(doubt) }
  }

  found
}
