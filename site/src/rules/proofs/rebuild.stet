// Why the clerk is blind: in two heaps that look alike, each of his picks leads to the same next.
part of rebuild

spec fn is_stacked_from(heap: [Int], rebuilt: Rebuilt) -> Bool {
  heap.size == rebuilt.deck.size - 1
    and (every card in heap { 1 <= card < rebuilt.deck.size })
    and (every card in 1..rebuilt.deck.size { heap.count_of(card) == 1 })
    and ties_go_by(heap, rebuilt.deck, rebuilt.order)
}

proof fn picks_agree(a: Rebuilt, heap_a: [Int], b: Rebuilt, heap_b: [Int], places: Int) {
  require 1 <= places <= a.deck.size == b.deck.size
  require is_stacked_from(heap_a, a) and is_stacked_from(heap_b, b)
  require look_alike(a.deck, heap_a, b.deck, heap_b)
  claim every place in 0..places {
    position_in(heap_a, a.order[place]) == position_in(heap_b, b.order[place])
  }

  if places > 1 {
    picks_agree(a, heap_a, b, heap_b, places - 1)
    pick_is_no_worse(a, heap_a, b, heap_b, places - 1)
    pick_is_no_worse(b, heap_b, a, heap_a, places - 1)
  }
}

// The position that he picks next in b still has its card in a, so he passed that card over or took
// it.
proof fn pick_is_no_worse(a: Rebuilt, heap_a: [Int], b: Rebuilt, heap_b: [Int], place: Int) {
  require 1 <= place < a.deck.size == b.deck.size
  require is_stacked_from(heap_a, a) and is_stacked_from(heap_b, b)
  require look_alike(a.deck, heap_a, b.deck, heap_b)
  require every done in 0..place {
    position_in(heap_a, a.order[done]) == position_in(heap_b, b.order[done])
  }

  claim gap(a.deck, a.order[place - 1], a.order[place])
    <= gap(b.deck, b.order[place - 1], b.order[place])
  claim if gap(a.deck, a.order[place - 1], a.order[place])
      == gap(b.deck, b.order[place - 1], b.order[place]) {
    position_in(heap_a, a.order[place]) <= position_in(heap_b, b.order[place])
  }

  // He hadn't picked that position before in b, and so hasn't in a.
  prove every done in 0..place { b.order[done] != b.order[place] }

  position_has_card(heap_b, b, b.order[place])
  position = position_in(heap_b, b.order[place])
  card = heap_a[position]
  card_has_position(heap_a, position)
  prove a.order.count_of(card) == 1
  later = a.order.find(card) else 0
  prove later >= place and a.order[later] == card

  // In both he's matching the same slice.
  prove a.deck[a.order[place - 1]] == b.deck[b.order[place - 1]]
}

proof fn position_has_card(heap: [Int], rebuilt: Rebuilt, card: Int) {
  require is_stacked_from(heap, rebuilt) and 0 <= card < rebuilt.deck.size
  claim if card == 0 {
    position_in(heap, card) == -1
  } else {
    heap.get(position_in(heap, card)) == card
  }

  if card > 0 { count_of_positive(heap, card) }
}

proof fn card_has_position(heap: [Int], position: Int) {
  require 0 <= position < heap.size and heap.count_of(heap[position]) == 1
  claim position_in(heap, heap[position]) == position
}
