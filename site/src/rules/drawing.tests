import ./strokes { at }

fn with_ink(ink: Size) -> Drawing { Drawing(Supplies { ink, markers: [:red, :blue] }) }

test "a line stops where the ink runs out, and no more can be drawn" {
  var drawing = with_ink(14)
  drawing.add(Stroke.ruled(:red, at(0, 0), at(9, 9)))
  expect drawing.ink_left() == 4
  drawing.add(Stroke.ruled(:blue, at(20, 0), at(20, 30)))
  expect drawing.strokes[1] == Stroke.ruled(:blue, at(20, 0), at(20, 3))
  drawing.add(Stroke.ruled(:red, at(5, 0), at(5, 0)))
  expect drawing.ink_left() == 0 and drawing.lines_left() == 6
}

test "a ninth line is refused" {
  var drawing = with_ink(100)
  for card in 0..9 { drawing.add(Stroke.ruled(:red, at(0, card), at(0, card))) }
  expect drawing.strokes.size == 8 and drawing.ink_used() == 8
}

test "a marker that wasn't handed out draws nothing" {
  var drawing = Drawing(Supplies { ink: 10, markers: [:red] })
  drawing.add(Stroke.ruled(:blue, at(0, 0), at(3, 3)))
  expect drawing.strokes == []
}

test "erasing takes the top line where two cross, and gives its ink back" {
  var drawing = with_ink(100)
  drawing.add(Stroke.ruled(:red, at(0, 0), at(10, 10)))
  drawing.add(Stroke.ruled(:blue, at(5, 0), at(5, 19)))
  drawing.erase_at(at(30, 5))
  expect drawing.ink_used() == 31
  drawing.erase_at(at(5, 5))
  expect drawing.strokes.map(stroke => stroke.marker) == [:red] and drawing.ink_used() == 11
}

test "erasing takes just the line under the eraser, however many there are" {
  lines = List.filled_by(each(1..=8), i => Stroke.ruled(:red, at(5 * i, 0), at(5 * i, i + 1)))
  var drawing = with_ink(100)
  for line in lines { drawing.add(line) }
  target = each(0..lines.size)
  drawing.erase_at(at(5 * target, 1))
  expect drawing.strokes == lines.filter(line => line != lines[target])
}

test "a line is replaced where it lies, even among eight, and never by part of another" {
  lines = List.filled_by(8, i => Stroke.ruled(:red, at(5 * i, 0), at(5 * i, 1)))
  var drawing = Drawing(Supplies { ink: 17, markers: [:red] })
  for line in lines { drawing.add(line) }
  drawing.replace(3, Stroke.ruled(:red, at(1, 10), at(1, 13)))
  drawing.replace(3, Stroke.ruled(:blue, at(1, 10), at(1, 11)))
  expect drawing.strokes == lines
  longer = Stroke.ruled(:red, at(1, 10), at(1, 12))
  drawing.replace(3, longer)
  expect drawing.strokes == lines[..3] + [longer] + lines[4..]
}
