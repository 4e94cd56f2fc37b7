// The clerk's one decision. He's shown slices and never card numbers, so he can't know the true
// order.
import ./slices { Slice, difference }

// The place in the pile of the slice that looks most like `last`. In a tie, it's the one that he
// comes to first.
pub fn closest(last: Slice, pile: [Slice]) -> Int {
  require pile.size > 0
  claim 0 <= result < pile.size
  claim every other in 0..pile.size {
    difference(last, pile[result]) <= difference(last, pile[other])
  }

  claim every earlier in 0..result {
    difference(last, pile[result]) < difference(last, pile[earlier])
  }

  var best = 0, least = difference(last, pile[0])
  for place in 1..pile.size {
    found = difference(last, pile[place])
    if found < least {
      best = place
      least = found
    }
  }

  best
}
