import ./slices { slice }
import ./strokes { blue, red, spot }

test "each card keeps its own slice of a line, cut off at the deck's side" {
  expect marked(stained(4, []), [red((2, 1), (4, 3))]) == ["rrrr", "rrrrr", ".rrrrr", ""].map(slice)
}

test "a later line covers an earlier one" {
  lines = [red((3, 1), (3, 1)), blue((6, 1), (6, 1))]
  expect marked(stained(1, []), lines) == [slice("rrrbbbbb")]
}

test "coffee hides the ink under it" {
  expect marked(stained(3, [coffee.blot(2, 1, 1, 0)]), [red((3, 1), (3, 3))])
    == ["rrrrr", "r~~~r", "rrrrr"].map(slice)
}

test "a ring of coffee is clean inside" {
  expect stained(6, [coffee.ring(4, 5, 4, 5)])
    == ["...~~~...", ".~~~~~~~.", ".~~~~~~~.", "~~~...~~~", "~~.....~~", "~~.....~~"].map(slice)
}

test "a line that goes on below the deck marks only the deck" {
  expect marked(stained(1, []), [red((3, 1), (3, 10))]) == [slice("rrrrr")]
}

test "all eight lines reach the cards, down to the last card of the thickest deck" {
  lines = List.filled_by(8, i => {
    Stroke.ruled(if i % 2 == 0 { :red } else { :blue }, spot(5 * i + 3, 1), spot(5 * i + 3, 72))
  })

  expect marked(stained(72, []), lines) == List.filled(72, slice("rrrrrbbbbb".repeat(4)))
}
