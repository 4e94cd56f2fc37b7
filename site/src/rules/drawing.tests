import ./strokes { blue, red, spot }

// A drawing that has all of each of these lines.
pub fn drawing_of(supplies: Supplies, lines: [Stroke]) -> Drawing {
  var drawing = Drawing(supplies)
  for line in lines { drawing.add(line) }
  if drawing.strokes != lines { panic("these lines need more than the supplies") }
  drawing
}

pub fn both_markers(ink: Size) -> Supplies { Supplies { ink, markers: [:red, :blue] } }

test "a line stops where the ink runs out, and no more can be drawn" {
  var drawing = Drawing(both_markers(14))
  drawing.add(red((1, 1), (10, 10)))
  expect drawing.ink_left() == 4
  drawing.add(blue((21, 1), (21, 31)))
  expect drawing.strokes[1] == blue((21, 1), (21, 4))
  drawing.add(red((6, 1), (6, 1)))
  expect drawing.ink_left() == 0 and drawing.lines_left() == 6
}

test "a ninth line is refused" {
  var drawing = Drawing(both_markers(100))
  for card in 1..=9 { drawing.add(red((1, card), (1, card))) }
  expect drawing.strokes.size == 8 and drawing.ink_used() == 8
}

test "a marker that wasn't handed out draws nothing" {
  var drawing = Drawing(Supplies { ink: 10, markers: [:red] })
  drawing.add(blue((1, 1), (4, 4)))
  expect drawing.strokes == []
}

test "erasing takes the top line where two cross, and gives its ink back" {
  var drawing = Drawing(both_markers(100))
  drawing.add(red((1, 1), (11, 11)))
  drawing.add(blue((6, 1), (6, 20)))
  drawing.erase_at(spot(31, 6))
  expect drawing.ink_used() == 31
  drawing.erase_at(spot(6, 6))
  expect drawing.strokes.map(stroke => stroke.marker) == [:red] and drawing.ink_used() == 11
}

test "erasing takes just the line under the eraser, however many there are" {
  lines = List.filled_by(each(1..=8), i => red((5 * i + 1, 1), (5 * i + 1, i + 2)))
  var drawing = drawing_of(both_markers(100), lines)
  target = each(0..lines.size)
  drawing.erase_at(spot(5 * target + 1, 2))
  expect drawing.strokes == lines.filter(line => line != lines[target])
}

test "a line is replaced where it lies, even among eight, and never by part of another" {
  lines = List.filled_by(8, i => red((5 * i + 1, 1), (5 * i + 1, 2)))
  var drawing = drawing_of(Supplies { ink: 17, markers: [:red] }, lines)
  drawing.replace(3, red((2, 11), (2, 14)))
  drawing.replace(3, blue((2, 11), (2, 12)))
  expect drawing.strokes == lines
  longer = red((2, 11), (2, 13))
  drawing.replace(3, longer)
  expect drawing.strokes == lines[..3] + [longer] + lines[4..]
}
