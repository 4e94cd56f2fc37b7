import ./slices { slice }

test "a stripe that moves on every card is followed, however the cards fall" (seed: Int) {
  rebuilt = rebuild(["rrr", ".rrr", "..rrr", "...rrr"].map(slice), seed)
  expect rebuilt.order == [0, 1, 2, 3]
  expect rebuilt.tied_with(each(1..4)) is none
}

test "the clerk follows what he sees, and not the true order" (seed: Int) {
  expect rebuild(["rrr", "...rrr", ".rrr", "..rrr"].map(slice), seed).order == [0, 2, 3, 1]
}

test "a tie goes either way, by how the cards fell, and names the other card" {
  deck = ["rrr", ".rrr", ".rrr"].map(slice)
  var seconds = Set<Int>()
  for seed in 0..20 {
    rebuilt = rebuild(deck, seed)
    seconds.add(rebuilt.order[1])
    expect rebuilt.tied_with(1) == rebuilt.order[2]
    expect rebuilt.tied_with(2) is none
  }

  expect seconds == Set.of([1, 2])
}

test "a deck of one card is left as it is" { expect rebuild([slice("")], 0).order == [0] }

test "a blank deck is stacked just as it fell" (seed: Int) {
  expect rebuild(List.filled(12, slice("")), seed).order == [0] + spill(12, seed)
}

// A heap that kept some of the true order would tell the clerk how to settle his ties.
test "the thickest deck is shuffled all the way through" {
  (cards, drops) = (72, 28_400)
  var landings = List.filled(cards, List.filled(cards - 1, 0)), pairs_kept = 0
  for seed in 0..drops {
    heap = spill(cards, seed)
    for position, card in heap {
      landings[card][position] += 1
      if heap.get(position + 1) == card + 1 { pairs_kept += 1 }
    }
  }

  // A fair shuffle averages 400 and 28,000. The limits are five standard deviations from those.
  for counts in landings[1..] { expect counts.all(count => 300 <= count <= 500) }
  expect 27_160 <= pairs_kept <= 28_840
}

test "at every size, any card can land on top of the heap" {
  for cards in 2..=72 {
    expect Set.of(List.filled_by(20 * cards, seed => spill(cards, seed)[0])).size == cards - 1
  }
}
