// A deck is dropped, and the clerk stacks it again.
//
// A deck is a list of slices in their true order, and a card is known by its place in that list.
// So card 0 is the top card.
import random
import ./clerk
import ./slices { Slice, difference }

pub type Rebuilt { pub readonly deck: List<Slice>, pub readonly order: List<Int> }
  // The rebuilt deck has every card exactly once, and nothing else.
  claim @order.size == @deck.size
  claim every card in 0..@deck.size { @order.count_of(card) == 1 }
  claim every card in @order { 0 <= card < @deck.size }
  // It starts with the top card.
  claim @order.size > 0 and @order[0] == 0
  // No card that was still on the floor was a closer match than the one that was taken.
  claim every place in 1..@order.size {
    every later in place..@order.size {
      gap(@deck, @order[place - 1], @order[place]) <= gap(@deck, @order[place - 1], @order[later])
    }
  }

pub fn gap(deck: [Slice], card: Int, other: Int) -> Int { difference(deck[card], deck[other]) }

spec fn is_no_closer(deck: [Slice], order: [Int], place: Int, card: Int) -> Bool {
  gap(deck, order[place - 1], order[place]) <= gap(deck, order[place - 1], card)
}

// The seed decides how the cards fall.
pub fn rebuild(deck: [Slice], seed: Int) -> Rebuilt {
  require deck.size > 0
  claim result.deck == deck

  var order: List<Int> = [0]
  var floor = spill(deck.size, seed)
  while not floor.is_empty() {
    // Each card is either on the stack or on the floor.
    invariant every card in 0..deck.size { order.count_of(card) + floor.count_of(card) == 1 }

    // A card that's still on the floor was there for every choice so far, and was no closer.
    invariant every place in 1..order.size {
      every card in floor { is_no_closer(deck, order, place, card) }
    }

    last = order[order.size - 1]
    choice = clerk.closest(deck[last], floor.map(card => deck[card]))
    order.push(floor.remove(choice))
  }

  Rebuilt { deck, order }
}

// Every card but the top one, shuffled.
fn spill(cards: Size, seed: Int) -> List<Int> {
  require cards > 0
  claim result.size == cards - 1
  claim every card in result { 1 <= card < cards }
  claim every card in 1..cards { result.count_of(card) == 1 }

  var floor = List<Int>(), rng = random.new(seed)
  for card in 1..cards { floor.push(card) }
  rng.shuffle(edit floor)
  floor
}

// If the clerk had to guess at this place in the stack, a card that matched just as well as the one
// that he took.
pub fn Rebuilt.tied_with(self, place: Int) -> Int? {
  require 1 <= place < @order.size
  claim (result is none) == every later in place + 1..@order.size {
    gap(@deck, @order[place - 1], @order[place]) < gap(@deck, @order[place - 1], @order[later])
  }

  last = @order[place - 1]
  least = gap(@deck, last, @order[place])
  for later in place + 1..@order.size {
    if gap(@deck, last, @order[later]) == least { return @order[later] }
  }

  none
}
