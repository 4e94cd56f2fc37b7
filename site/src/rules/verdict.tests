import ./rebuild { rebuild }
import ./slices { slice }

test "a clear drawing has no faults and no doubts" (seed: Int) {
  deck = ["rrr", ".rrr", "..rrr", "..bbb"].map(slice)
  expect first_fault(rebuild(deck, seed)) is none
  expect doubts(deck) == []
}

test "a tie fails the drawing, even when the clerk guesses right" {
  deck = ["rrr", ".rrr", "..rrr", "..rrr"].map(slice)
  var lucky_guesses = 0
  for seed in 0..20 {
    rebuilt = rebuild(deck, seed)
    expect first_fault(rebuilt) == 2 and fault_at(rebuilt, 2) == :tie
    if rebuilt.order == [0, 1, 2, 3] { lucky_guesses += 1 }
  }

  expect lucky_guesses > 0
  expect doubts(deck) == [Doubt { card: 1, rival: 3, fault: :tie }]
}

test "cards that look different can still tie" (seed: Int) {
  deck = [".rrr", "..rrr", "rrr"].map(slice)
  expect fault_at(rebuild(deck, seed), 1) == :tie
}

test "a closer card further down leads the clerk astray" (seed: Int) {
  deck = ["rrr", "...rrr", ".rrr", "..rrr"].map(slice)
  rebuilt = rebuild(deck, seed)
  expect first_fault(rebuilt) == 1
  expect fault_at(rebuilt, 1) == :wrong_card and fault_at(rebuilt, 2) is none
  expect doubts(deck) == [
    Doubt { card: 0, rival: 2, fault: :wrong_card },
    Doubt { card: 1, rival: 3, fault: :wrong_card },
  ]
}

test "two rivals that beat the next card are a wrong card in the margin, and a tie in a drop" (
  seed: Int,
) {
  deck = ["rrr", "....bbb", ".rrr", ".rrr"].map(slice)
  expect doubts(deck)[0] == Doubt { card: 0, rival: 2, fault: :wrong_card }
  expect fault_at(rebuild(deck, seed), 1) == :tie
}
