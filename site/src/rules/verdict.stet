// Whether a drawing did its job, and if not, where it was ambiguous.
import ./clerk
import ./rebuild { Rebuilt, gap }
import ./slices { Slice }

// Looking for what follows `card`, the clerk finds `rival` at least as close as the true next card.
pub data Doubt { card: Int, rival: Int, fault: Fault }

// The place in the stack that he can't be trusted to fill.
pub fn Doubt.place(self) -> Int { @card + 1 }

// The next card is a strictly better match than any card below it.
pub spec fn is_clear(deck: [Slice], card: Int) -> Bool {
  every other in card + 2..deck.size { gap(deck, card, card + 1) < gap(deck, card, other) }
}

// What went wrong when the clerk filled a place in the stack.
pub type Fault = tie | wrong_card

// Another card on the floor matched just as well as the one that he took for this place.
pub spec fn was_guessed(rebuilt: Rebuilt, place: Int) -> Bool {
  last = rebuilt.order[place - 1]
  any later in place + 1..rebuilt.order.size {
    gap(rebuilt.deck, last, rebuilt.order[later]) == gap(rebuilt.deck, last, rebuilt.order[place])
  }
}

pub fn fault_at(rebuilt: Rebuilt, place: Int) -> Fault? {
  require 1 <= place < rebuilt.order.size
  claim (result == :tie) == was_guessed(rebuilt, place)
  claim (result == :wrong_card)
    == (not was_guessed(rebuilt, place) and rebuilt.order[place] != rebuilt.order[place - 1] + 1)

  if rebuilt.tied_with(place) is not none { return :tie }
  if rebuilt.order[place] != rebuilt.order[place - 1] + 1 { return :wrong_card }
  none
}

// The first place at which the drawing failed. If there's none, the deck is restored.
pub fn first_fault(rebuilt: Rebuilt) -> Int? {
  // A deck that's out of order is never passed, and nor is one that took a lucky guess.
  claim if result is none {
    every place, card in rebuilt.order { card == place }
  }

  claim if result is none {
    every place in 1..rebuilt.order.size { rebuilt.tied_with(place) is none }
  }

  // The verdict depends on the drawing alone, and not on how the cards fell.
  claim (result is none) == every card in 0..rebuilt.deck.size - 1 { is_clear(rebuilt.deck, card) }

  // It's a fault, and all went well above it.
  claim if result is some(place) {
    1 <= place < rebuilt.order.size
      and fault_at(rebuilt, place) is not none
      and every above in 1..place {
        fault_at(rebuilt, above) is none and rebuilt.order[above] == above
      }
  }

  // It's just after the first card that isn't clear, so that doesn't depend on the fall either.
  claim if result is some(place) {
    not is_clear(rebuilt.deck, place - 1)
      and every card in 0..place - 1 { is_clear(rebuilt.deck, card) }
  }

  for place in 1..rebuilt.order.size {
    // So far the stack is in its true order, and each choice was clear.
    invariant every done in 0..place { rebuilt.order[done] == done }
    invariant every card in 0..place - 1 { is_clear(rebuilt.deck, card) }

    if fault_at(rebuilt, place) is not none {
      proof fault_is_unclear(rebuilt, place)
      return place
    }
  }

  none
}

// If all went well until a fault, then the true next card was on the floor, and didn't win
// outright.
proof fn fault_is_unclear(rebuilt: Rebuilt, place: Int) {
  require 1 <= place < rebuilt.order.size
  require every done in 0..place { rebuilt.order[done] == done }
  require fault_at(rebuilt, place) is not none
  claim not is_clear(rebuilt.deck, place - 1)

  prove every later in place..rebuilt.order.size { rebuilt.order[later] >= place } by {
    if rebuilt.order[later] < place {
      count_of_repeated(rebuilt.order, rebuilt.order[later], later)
    }
  }

  prove rebuilt.order.count_of(place) == 1

  // So the true next card was among those that the clerk compared.
  prove any later in place..rebuilt.order.size { rebuilt.order[later] == place }
}

// The rival is the best match below the true next card, and the highest if there are several. It's
// as close as the next card in a tie, and closer in a wrong card.
pub spec fn is_founded(deck: [Slice], doubt: Doubt) -> Bool {
  if not (0 <= doubt.card and doubt.card + 2 <= doubt.rival < deck.size) { return false }
  (to_next, to_rival) = (gap(deck, doubt.card, doubt.card + 1), gap(deck, doubt.card, doubt.rival))
  (if doubt.fault == :tie { to_rival == to_next } else { to_rival < to_next })
    and every other in doubt.card + 2..deck.size {
      if other < doubt.rival {
        to_rival < gap(deck, doubt.card, other)
      } else {
        to_rival <= gap(deck, doubt.card, other)
      }
    }
}

// What would go wrong after this card, if the clerk got that far.
pub fn doubt_after(deck: [Slice], card: Int) -> Doubt? {
  require 0 <= card < deck.size - 1
  claim (result is none) == is_clear(deck, card)
  claim if result is some(doubt) { doubt.card == card and is_founded(deck, doubt) }

  if card + 2 == deck.size { return none }
  rival = card + 2 + clerk.closest(deck[card], deck[card + 2..])
  (to_next, to_rival) = (gap(deck, card, card + 1), gap(deck, card, rival))
  if to_next < to_rival { return none }
  Doubt { card, rival, fault: if to_next == to_rival { :tie } else { :wrong_card } }
}

// One mistake leads to others in a rebuilt deck. These are just the places that need mending.
pub fn doubts(deck: [Slice]) -> List<Doubt> {
  claim never panics
  claim result.is_empty() == every card in 0..deck.size - 1 { is_clear(deck, card) }

  // Each card that isn't clear has just one, and they go from the top down.
  claim every doubt in result { is_founded(deck, doubt) }
  claim every card in 0..deck.size - 1 {
    is_clear(deck, card) == every doubt in result { doubt.card != card }
  }

  claim every later in 0..result.size {
    every earlier in 0..later { result[earlier].card < result[later].card }
  }

  var found = List<Doubt>()
  for card in 0..deck.size - 1 {
    if doubt_after(deck, card) is some(doubt) { found.push(doubt) }
  }

  found
}

// The first mark in the margin is where a drop would first go wrong.
pub proof fn first_doubt_is_first_fault(rebuilt: Rebuilt) {
  claim if doubts(rebuilt.deck) returns found {
    first_fault(rebuilt) == found.first().map(doubt => doubt.place())
  }
}

// There the drop names the same kind of fault, unless two rivals tie with each other.
pub proof fn first_doubt_names_the_fault(rebuilt: Rebuilt, doubt: Doubt) {
  require is_founded(rebuilt.deck, doubt) and first_fault(rebuilt) == doubt.place()

  spec do_rivals_tie = any other in doubt.rival + 1..rebuilt.deck.size {
    gap(rebuilt.deck, doubt.card, other) == gap(rebuilt.deck, doubt.card, doubt.rival)
  }

  claim fault_at(rebuilt, doubt.place()) == if do_rivals_tie { Fault.tie } else { doubt.fault }

  // All went well above, so the floor had just the cards from this place down.
  (deck, order, place) = (rebuilt.deck, rebuilt.order, doubt.place())
  prove every later in place..order.size { order[later] >= place } by {
    if order[later] < place { count_of_repeated(order, order[later], later) }
  }

  // So the card that he took matched just as well as the rival.
  least = gap(deck, doubt.card, doubt.rival)
  was_on_floor(rebuilt, place, doubt.rival)
  prove gap(deck, doubt.card, order[place]) == least

  // He had to guess if a second card matched that well, and not otherwise.
  prove every card in place..deck.size {
    if card != doubt.rival and gap(deck, doubt.card, card) == least { was_guessed(rebuilt, place) }
  } by {
    was_on_floor(rebuilt, place, card)
  }

  if doubt.fault == :wrong_card and not do_rivals_tie {
    prove every later in place + 1..order.size { least < gap(deck, doubt.card, order[later]) } by {
      if order[later] == order[place] { count_of_repeated(order, place, later) }
    }
  }
}

// If the stack is in order above a place, the clerk weighed each card that belongs further down.
proof fn was_on_floor(rebuilt: Rebuilt, place: Int, card: Int) {
  require 1 <= place <= card < rebuilt.order.size
  require every done in 0..place { rebuilt.order[done] == done }

  spec to_taken = gap(rebuilt.deck, place - 1, rebuilt.order[place])
  claim to_taken <= gap(rebuilt.deck, place - 1, card)
  claim if card != rebuilt.order[place] and to_taken == gap(rebuilt.deck, place - 1, card) {
    was_guessed(rebuilt, place)
  }

  prove rebuilt.order.count_of(card) == 1
}

// Below the top card, two that look the same can never be told apart.
pub proof fn twins_fail(deck: [Slice], upper: Int, lower: Int) {
  require 1 <= upper < lower < deck.size and deck[upper] == deck[lower]
  claim not is_clear(deck, upper - 1)
}
