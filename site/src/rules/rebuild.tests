import ./slices { slice }

test "a stripe that moves on every card is followed, however the cards fall" (seed: Int) {
  rebuilt = rebuild(["rrr", ".rrr", "..rrr", "...rrr"].map(slice), seed)
  expect rebuilt.order == [0, 1, 2, 3]
  expect rebuilt.tied_with(each(1..4)) is none
}

test "the clerk follows what he sees, and not the true order" (seed: Int) {
  expect rebuild(["rrr", "...rrr", ".rrr", "..rrr"].map(slice), seed).order == [0, 2, 3, 1]
}

test "a tie goes either way, by how the cards fell, and names the other card" {
  deck = ["rrr", ".rrr", ".rrr"].map(slice)
  var seconds = Set<Int>()
  for seed in 0..20 {
    rebuilt = rebuild(deck, seed)
    seconds.add(rebuilt.order[1])
    expect rebuilt.tied_with(1) == rebuilt.order[2]
    expect rebuilt.tied_with(2) is none
  }

  expect seconds == Set.of([1, 2])
}

test "a deck of one card is left as it is" { expect rebuild([slice("")], 0).order == [0] }
