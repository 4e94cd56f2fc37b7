pub fn at(column: Int, card: Int) -> Cell { Cell { column, card } }

test "a ruled line joins its ends, with no gaps" (from: Cell, to: Cell) {
  path = line(from, to)
  expect path.first() == from and path.last() == to
  for i in 1..path.size {
    (before, after) = (path[i - 1], path[i])
    expect max((after.column - before.column).abs(), (after.card - before.card).abs()) == 1
  }
}

test "a ruled line is the same from either end" (from: Cell, to: Cell) {
  expect line(from, to) == line(to, from).reversed()
}

test "a steep line stays in one column for several cards" {
  expect line(at(0, 0), at(1, 3)) == [at(0, 0), at(0, 1), at(1, 2), at(1, 3)]
}

test "a shaky diagonal comes out as a ruled one" {
  var stroke = Stroke { marker: :red, path: [at(0, 0)] }
  for cell in [at(1, 0), at(1, 1), at(1, 1), at(1, 2), at(2, 2), at(5, 5)] { stroke.drag_to(cell) }
  expect stroke == Stroke.ruled(:red, at(0, 0), at(5, 5))
}

test "the nib is five columns wide and one card thin" {
  dab = Stroke { marker: :red, path: [at(10, 3)] }
  expect dab.covers(at(each(8..=12), 3))
  expect not dab.covers(each(at(7, 3), at(13, 3), at(10, 2), at(10, 4)))
}

test "a ruled line is never more than half a cell from straight" (from: Cell, to: Cell) {
  (across, down) = (to.column - from.column, to.card - from.card)
  for cell in line(from, to) {
    astray = (cell.column - from.column) * down - (cell.card - from.card) * across
    expect 2 * astray.abs() <= max(across.abs(), down.abs())
  }
}

test "a hand that turns back pays for both ways" {
  var stroke = Stroke { marker: :red, path: [at(0, 0)] }
  for cell in [at(0, 2), at(0, 0)] { stroke.drag_to(cell) }
  expect stroke.path == [0, 1, 2, 1, 0].map(card => at(0, card))
}
