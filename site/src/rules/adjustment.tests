import ./drawing { both_markers, drawing_of }
import ./strokes { blue, red, spot }

const up = Offset { down: -1 }
const down = Offset { down: 1 }
const right = Offset { across: 1 }

fn freehand(corners: [Cell]) -> Stroke {
  var line = Stroke { marker: :red, path: [corners[0]] }
  for corner in corners[1..] { line.drag_to(corner) }
  line
}

test "an end can go as far as the line's own ink and the spare ink reach" {
  drawn = drawing_of(both_markers(11), [blue((6, 6), (6, 15))])
  expect moved(drawn, 0, :end, down, 48) == blue((6, 6), (6, 16))
  expect moved(drawn, 0, :start, up, 48) == blue((6, 5), (6, 15))
  expect moved(drawn, 0, :end, Offset { down: 2 }, 48) fails Refusal.no_ink
}

test "an end can't leave the deck or land on the other, though it can pass it" {
  drawn = drawing_of(both_markers(130), [red((40, 47), (40, 48))])
  expect moved(drawn, 0, each(Part.end, Part.whole), down, 48) fails Refusal.off_deck
  expect moved(drawn, 0, :start, right, 48) fails Refusal.off_deck
  expect moved(drawn, 0, :start, down, 48) fails Refusal.ends_meet
  expect moved(drawn, 0, :end, up, 48) fails Refusal.ends_meet
  expect moved(drawn, 0, :end, Offset { down: -2 }, 48).path == [spot(40, 47), spot(40, 46)]
}

test "a freehand line keeps its bend until an end moves, and the bend has to stay on the deck" {
  bent = freehand([spot(29, 5), spot(39, 15), spot(29, 25)])
  drawn = drawing_of(both_markers(130), [bent])
  expect moved(drawn, 0, :whole, right, 48) == freehand([spot(30, 5), spot(40, 15), spot(30, 25)])
  expect moved(drawn, 0, :whole, Offset { across: 2 }, 48) fails Refusal.off_deck
  expect moved(drawn, 0, :end, Offset {}, 48) == bent
  expect moved(drawn, 0, :end, down, 48) == red((29, 5), (29, 26))
}

test "a dot or a loop, whose ends have already met, can be moved whole or opened" {
  line = freehand(each([spot(6, 6)][..], [spot(6, 6), spot(6, 10), spot(6, 6)][..]))
  drawn = drawing_of(both_markers(130), [line])
  expect moved(drawn, 0, :whole, right, 48).end() == spot(7, 6)
  expect moved(drawn, 0, :end, right, 48).path == [spot(6, 6), spot(7, 6)]
}

type Reach = Int where -90 <= it <= 90

test "a drag goes as far each way as nudges could" (
  corners: [Cell; 3],
  part: Part,
  across: Reach,
  drop: Reach,
) {
  line = freehand(corners.map(cell => Cell { ..cell, card: cell.card % 48 }))
  cells = match part {
    :start => [line.start()][..]
    :end => [line.end()][..]
    :whole => line.path[..]
  }

  var expected = Offset { across, down: drop }
  while cells.any(cell => cell.column + expected.across < 0) { expected.across += 1 }
  while cells.any(cell => cell.column + expected.across > 39) { expected.across -= 1 }
  while cells.any(cell => cell.card + expected.down < 0) { expected.down += 1 }
  while cells.any(cell => cell.card + expected.down > 47) { expected.down -= 1 }
  expect slid(line, part, Offset { across, down: drop }, 48) == expected
}

test "an edited line that's taller than the deck can't be moved whole, but can be shortened" {
  line = red((3, 1), (3, 72))
  drawn = drawing_of(both_markers(130), [line])
  expect moved(drawn, 0, :whole, slid(line, :whole, right, 48), 48) fails Refusal.off_deck
  expect moved(drawn, 0, :end, slid(line, :end, up, 48), 48).end() == spot(3, 48)
}
