// The tests name a place as the page does, by its column and its card, both counted from 1.
pub fn spot(column: Int, card: Int) -> Cell { Cell { column: column - 1, card: card - 1 } }

pub fn red(from: (Int, Int), to: (Int, Int)) -> Stroke {
  Stroke.ruled(:red, spot(from.0, from.1), spot(to.0, to.1))
}

pub fn blue(from: (Int, Int), to: (Int, Int)) -> Stroke {
  Stroke { ..red(from, to), marker: :blue }
}

pub fn ink_of(lines: [Stroke]) -> Int { lines.sum(line => line.path.size) }

test "a ruled line joins its ends, with no gaps" (from: Cell, to: Cell) {
  path = line(from, to)
  expect path.first() == from and path.last() == to
  for i in 1..path.size {
    (before, after) = (path[i - 1], path[i])
    expect max((after.column - before.column).abs(), (after.card - before.card).abs()) == 1
  }
}

test "a ruled line is the same from either end" (from: Cell, to: Cell) {
  expect line(from, to) == line(to, from).reversed()
}

test "a steep line stays in one column for several cards" {
  expect line(spot(1, 1), spot(2, 4)) == [spot(1, 1), spot(1, 2), spot(2, 3), spot(2, 4)]
}

test "a shaky diagonal comes out as a ruled one" {
  var stroke = Stroke { marker: :red, path: [spot(1, 1)] }
  for cell in [spot(2, 1), spot(2, 2), spot(2, 2), spot(2, 3), spot(3, 3), spot(6, 6)] {
    stroke.drag_to(cell)
  }

  expect stroke == red((1, 1), (6, 6))
}

test "the nib is five columns wide and one card thin" {
  dab = Stroke { marker: :red, path: [spot(11, 4)] }
  expect dab.covers(spot(each(9..=13), 4))
  expect not dab.covers(each(spot(8, 4), spot(14, 4), spot(11, 3), spot(11, 5)))
}

test "a ruled line is never more than half a cell from straight" (from: Cell, to: Cell) {
  (across, down) = (to.column - from.column, to.card - from.card)
  for cell in line(from, to) {
    astray = (cell.column - from.column) * down - (cell.card - from.card) * across
    expect 2 * astray.abs() <= max(across.abs(), down.abs())
  }
}

test "a hand that turns back pays for both ways" {
  var stroke = Stroke { marker: :red, path: [spot(1, 1)] }
  for cell in [spot(1, 3), spot(1, 1)] { stroke.drag_to(cell) }
  expect stroke.path == [1, 2, 3, 2, 1].map(card => spot(1, card))
}
