// A deck is dropped, and the clerk stacks it again.
//
// A deck is a list of slices in their true order, and a card is known by its place in that list.
// So card 0 is the top card.
import random
import ./clerk
import ./slices { Slice, difference }

part proofs/rebuild

pub type Rebuilt { pub readonly deck: List<Slice>, pub readonly order: List<Int> }
  // The rebuilt deck has every card exactly once, and nothing else.
  claim @order.size == @deck.size
  claim every card in 0..@deck.size { @order.count_of(card) == 1 }
  claim every card in @order { 0 <= card < @deck.size }
  // It starts with the top card.
  claim @order.size > 0 and @order[0] == 0
  // No card that was still on the floor was a closer match than the one that was taken.
  claim every place in 1..@order.size {
    every later in place..@order.size {
      gap(@deck, @order[place - 1], @order[place]) <= gap(@deck, @order[place - 1], @order[later])
    }
  }

pub fn gap(deck: [Slice], card: Int, other: Int) -> Int { difference(deck[card], deck[other]) }

spec fn is_no_closer(deck: [Slice], order: [Int], place: Int, card: Int) -> Bool {
  gap(deck, order[place - 1], order[place]) <= gap(deck, order[place - 1], card)
}

// Where a card lies in the heap. The top card isn't in it, and comes before them all.
spec fn position_in(heap: [Int], card: Int) -> Int { heap.find(card) else -1 }

// Each tie went to the card that lies first in the heap.
spec fn ties_go_by(heap: [Int], deck: [Slice], order: [Int]) -> Bool {
  every place in 1..order.size {
    every later in place + 1..order.size { loses_any_tie(heap, deck, order, place, order[later]) }
  }
}

spec fn loses_any_tie(heap: [Int], deck: [Slice], order: [Int], place: Int, card: Int) -> Bool {
  gap(deck, order[place - 1], order[place]) != gap(deck, order[place - 1], card)
    or position_in(heap, order[place]) < position_in(heap, card)
}

// The seed decides how the cards fall.
pub fn rebuild(deck: [Slice], seed: Int) -> Rebuilt {
  require deck.size > 0
  claim never panics
  claim terminates
  claim result.deck == deck
  claim ties_go_by(spill(deck.size, seed), deck, result.order)

  var order: List<Int> = [0]
  var floor = spill(deck.size, seed)
  spec heap = floor
  prove every position in 0..heap.size { position_in(heap, heap[position]) == position } by {
    card_has_position(heap, position)
  }

  while not floor.is_empty() {
    // Each card is either on the stack or on the floor.
    invariant every card in 0..deck.size { order.count_of(card) + floor.count_of(card) == 1 }

    // A card that's still on the floor was there for every choice so far, and was no closer.
    invariant every place in 1..order.size {
      every card in floor { is_no_closer(deck, order, place, card) }
    }

    // The floor stays in the order in which it fell.
    invariant every later in 0..floor.size {
      every earlier in 0..later {
        position_in(heap, floor[earlier]) < position_in(heap, floor[later])
      }
    }

    // So a card that tied, and is still there, lay behind the one that he took.
    invariant every place in 1..order.size {
      every card in floor { loses_any_tie(heap, deck, order, place, card) }
    }

    last = order[order.size - 1]
    choice = clerk.closest(deck[last], floor.map(card => deck[card]))
    order.push(floor.remove(choice))
  }

  Rebuilt { deck, order }
}

// Every card but the top one, shuffled.
fn spill(cards: Size, seed: Int) -> List<Int> {
  require cards > 0
  claim never panics
  claim result.size == cards - 1
  claim every card in result { 1 <= card < cards }
  claim every card in 1..cards { result.count_of(card) == 1 }

  var floor = List<Int>(), rng = random.new(seed)
  for card in 1..cards { floor.push(card) }
  rng.shuffle(edit floor)
  floor
}

// If the clerk had to guess at this place in the stack, a card that matched just as well as the one
// that he took.
pub fn Rebuilt.tied_with(self, place: Int) -> Int? {
  require 1 <= place < @order.size
  claim (result is none) == every later in place + 1..@order.size {
    gap(@deck, @order[place - 1], @order[place]) < gap(@deck, @order[place - 1], @order[later])
  }

  claim if result is some(rival) {
    @order[place + 1..].has(rival)
      and gap(@deck, @order[place - 1], rival) == gap(@deck, @order[place - 1], @order[place])
  }

  last = @order[place - 1]
  least = gap(@deck, last, @order[place])
  for later in place + 1..@order.size {
    if gap(@deck, last, @order[later]) == least { return @order[later] }
  }

  none
}

// The clerk doesn't know the true order. If two decks have fallen so that they look the same, he
// picks up the same positions of the heap in the same order, whichever cards those really are.
pub proof fn clerk_is_blind(a: [Slice], seed_a: Int, b: [Slice], seed_b: Int) {
  require a.size == b.size > 0
  require look_alike(a, spill(a.size, seed_a), b, spill(b.size, seed_b))
  claim if rebuild(a, seed_a) returns first and rebuild(b, seed_b) returns second {
    every place in 0..a.size {
      position_in(spill(a.size, seed_a), first.order[place])
        == position_in(spill(b.size, seed_b), second.order[place])
    }
  }

  if rebuild(a, seed_a) returns first and rebuild(b, seed_b) returns second {
    picks_agree(first, spill(a.size, seed_a), second, spill(b.size, seed_b), a.size)
  }
}

spec fn look_alike(a: [Slice], heap_a: [Int], b: [Slice], heap_b: [Int]) -> Bool {
  a[0] == b[0] and every position in 0..heap_a.size { a[heap_a[position]] == b[heap_b[position]] }
}
