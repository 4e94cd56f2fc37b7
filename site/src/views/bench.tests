import test_tabs { BrowserTab, css }
import ../player { Pointer, drag, drop, headline, let_go, nothing_picked, open_game, open_job }
import ../player { open_to_adjust, picked, pixel_of, point, press_at, read_row, refusal, rule }
import ../player { slide_to, supplies }
import ../rules/strokes { Stroke, blue, red, spot }

with test_tabs

test "a ruled line ignores the way that the pointer took, and inks each card's slice" {
  tab = open_game()
  drag(tab, [spot(3, 1), spot(31, 6), spot(12, 10)])
  tab.click("Blue")
  drag(tab, [spot(9, 3), spot(9, 5)])
  expect supplies(tab) == "Ink 13/130, Lines 2/8"
  share = tab.bounding_box(css(".gauge .used")).width / tab.bounding_box(css(".gauge")).width
  expect share.to_fixed(2) == "0.10"
  expect read_row(tab, 1, 12) == "rrrrr......."
  expect read_row(tab, 4, 12) == "...rrrbbbbb."
}

test "a freehand line follows the pointer" {
  tab = open_game()
  tab.click("Freehand")
  drag(tab, [spot(3, 1), spot(8, 6), spot(3, 11)])
  expect supplies(tab) == "Ink 11/130, Lines 1/8"
  expect read_row(tab, 6, 11) == ".....rrrrr."
}

test "a line stops where the ink runs out, and the page says so" {
  tab = open_game()
  for column in [21, 31, 3] { drag(tab, [spot(column, 1), spot(column, 48)]) }
  expect supplies(tab) == "Ink 130/130, Lines 3/8"
  expect read_row(tab, 34, 2) == "rr" and read_row(tab, 35, 2) == ".."
  expect tab.is_visible("The ink ran out. Erase a line to get its ink back.")
}

test "a line may take the last drop in silence, and the next is refused and isn't a step of Undo" {
  set_time_limit(120s)
  ran_out = "The ink ran out. Erase a line to get its ink back."
  tab = open_game()
  rule(tab, [red((1, 1), (1, 48)), red((6, 1), (6, 48)), red((11, 1), (11, 34))], 48)
  expect supplies(tab) == "Ink 130/130, Lines 3/8" and not tab.is_visible(ran_out)
  drag(tab, [spot(20, 1), spot(20, 10)])
  expect supplies(tab) == "Ink 130/130, Lines 3/8" and tab.is_visible(ran_out)
  tab.click("Undo")
  expect supplies(tab) == "Ink 96/130, Lines 2/8"
}

test "a ninth line is refused until one is erased" {
  tab = open_game()
  for card in 1..=9 { drag(tab, [spot(3, card), spot(4, card)]) }
  expect supplies(tab) == "Ink 16/130, Lines 8/8"
  expect tab.is_visible("You've drawn all 8 lines. Erase one to draw another.")
  tab.click("Eraser")
  drag(tab, [spot(5, 3)])
  tab.click("Blue")
  drag(tab, [spot(3, 21), spot(7, 21)])
  expect supplies(tab) == "Ink 19/130, Lines 8/8"
  expect [2, 3, 4].map(card => read_row(tab, card, 1)) == ["r", ".", "r"]
}

test "a click draws nothing, and a line that's let go off the canvas ends at the deck's side" {
  tab = open_game()
  drag(tab, [spot(6, 6)])
  expect supplies(tab) == "Ink 0/130, Lines 0/8"
  point(tab, spot(31, 41))
  tab.pointer_down()
  tab.point_at(css("#deck"), 800.0, 620.0)
  tab.pointer_up()
  expect supplies(tab) == "Ink 10/130, Lines 1/8"
}

test "a second finger is ignored, and an interrupted touch draws nothing" {
  tab = open_game(has_touch_screen: true)
  [start, end, other] = [spot(3, 1), spot(12, 10), spot(31, 21)].map(cell => pixel_of(tab, cell))
    else panic("three cells")
  tab.finger_down(css("#deck"), start.0, start.1)
  tab.finger_down(css("#deck"), other.0, other.1, finger: 2)
  tab.finger_up(finger: 2)
  tab.finger_move(css("#deck"), end.0, end.1)
  tab.finger_up()
  expect supplies(tab) == "Ink 10/130, Lines 1/8"
  tab.finger_down(css("#deck"), other.0, other.1)
  tab.finger_move(css("#deck"), end.0, end.1)
  expect supplies(tab) == "Ink 30/130, Lines 2/8"
  tab.cancel_touch()
  expect supplies(tab) == "Ink 10/130, Lines 1/8"
}

test "a job with no blue marker is drawn in red" {
  tab = open_game()
  tab.click("Blue")
  open_job(tab, 4)
  drag(tab, [spot(3, 1), spot(3, 6)])
  expect tab.is_disabled("Blue") and read_row(tab, 2, 6) == "rrrrr."
}

test "eight lines show from side to side, and the eraser picks out the one that it will take" {
  set_time_limit(120s)
  tab = open_game()
  open_job(tab, 7)
  lines = List.filled_by(8, i => {
    Stroke.ruled(if i % 2 == 0 { :red } else { :blue }, spot(5 * i + 3, 70), spot(5 * i + 3, 72))
  })

  rule(tab, lines, 72)
  point(tab, spot(1, 1))
  expect read_row(tab, 72, 40, cards: 72) == "rrrrrbbbbb".repeat(4)

  // Only the thick trace reaches three pixels from the middle of its line.
  tab.click("Eraser")
  point(tab, spot(16, 70), cards: 72)
  for index, line in lines {
    (x, y) = pixel_of(tab, line.path[1], cards: 72)
    expect (tab.color_at(css("#deck"), x + 3.0, y).g == 255) == (index == 3)
  }

  for column in [16, 30] { drag(tab, [spot(column, 70)], cards: 72) }
  tab.click("Ruler")
  expect read_row(tab, 72, 40, cards: 72) == "rrrrrbbbbbrrrrr.....rrrrr.....rrrrrbbbbb"
  expect supplies(tab) == "Ink 18/240, Lines 6/8"
}

test "a right click erases nothing" {
  tab = open_game()
  drag(tab, [spot(21, 1), spot(21, 48)])
  tab.click("Eraser")
  tab.right_click(css("#deck"))
  expect supplies(tab) == "Ink 48/130, Lines 1/8"
  tab.click(css("#deck"))
  expect supplies(tab) == "Ink 0/130, Lines 0/8"
}

test "a click that slips by a pixel onto the next card draws nothing" {
  tab = open_game()
  (x, y) = corner_of(tab, spot(21, 14))
  tab.point_at(css("#deck"), x + 5.0, y - 0.5)
  tab.pointer_down()
  tab.point_at(css("#deck"), x + 5.0, y + 0.5)
  tab.pointer_up()
  expect supplies(tab) == "Ink 0/130, Lines 0/8"
}

test "a short line down the deck's side is kept, even if it's let go in the margin" {
  tab = open_game()
  point(tab, spot(40, 11))
  tab.pointer_down()
  (x, y) = pixel_of(tab, spot(40, 13))
  tab.point_at(css("#deck"), x + 12.0, y)
  tab.pointer_up()
  expect supplies(tab) == "Ink 3/130, Lines 1/8"
}

// A cell's top left corner, where the least slip leads into another.
fn corner_of(tab: BrowserTab, cell: Cell) -> (F64, F64) {
  own = pixel_of(tab, cell)
  other = pixel_of(tab, Cell { column: cell.column - 1, card: cell.card - 1 })
  ((own.0 + other.0) / 2.0, (own.1 + other.1) / 2.0)
}

// Presses, moves and lets go. It returns the supplies that showed just before letting go.
fn swipe(tab: BrowserTab, from: (F64, F64), to: (F64, F64), pointer: Pointer) -> Text {
  press_at(tab, from, pointer)
  slide_to(tab, to, pointer)
  shown = supplies(tab)
  let_go(tab, pointer)
  shown
}

test "a tremor never draws, a drag always does, and letting go keeps what showed" {
  set_time_limit(300s)
  pointer = each(Pointer.mouse, Pointer.finger)
  tab = open_game()
  if pointer == :finger { tab.resize(360, 800) }
  (blank, tremor) = ("Ink 0/130, Lines 0/8", if pointer == :finger { 5.0 } else { 2.0 })
  side = corner_of(tab, spot(40, 21))
  for (x, y) in [corner_of(tab, spot(21, 21)), side, (side.0 + 20.0, side.1)] {
    for reach in [tremor, -tremor, 15.0, -15.0, 25.0, -25.0] {
      shown = swipe(tab, (x, y), (x + reach, y + reach), pointer)
      expect supplies(tab) == shown
      if reach.abs() == tremor { expect shown == blank }
      if reach.abs() == 25.0 { expect shown.ends_with("Lines 1/8") }
      tab.press("c")
    }
  }
}

test "the eraser shows a line under coffee, even one that had ink for just a dot" {
  set_time_limit(120s)
  tab = open_game()
  open_job(tab, 2)
  for (column, bottom) in [(3, 52), (8, 52), (13, 35)] {
    drag(tab, [spot(column, 1), spot(column, bottom)], cards: 52)
  }

  drag(tab, [spot(29, 34), spot(29, 51)], cards: 52)
  expect supplies(tab) == "Ink 140/140, Lines 4/8"
  (x, y) = pixel_of(tab, spot(29, 34), cards: 52)
  expect tab.color_at(css("#deck"), x, y).g < 100
  tab.click("Eraser")
  expect tab.color_at(css("#deck"), x, y).g > 200
}

test "a line that's out of ink can swing but not grow, and a drag that's held back is no step" {
  set_time_limit(120s)
  tab = open_to_adjust([red((1, 1), (1, 48)), red((10, 1), (10, 48)), blue((20, 1), (20, 33))])
  for button in ["Previous line", "End", "Nudge down", "Nudge down"] { tab.click(button) }
  expect supplies(tab) == "Ink 130/130, Lines 3/8"
  expect refusal(tab) == "There isn't enough ink."
  tab.click("Nudge right")
  swung = "Line 3 of 3: blue, (20, 1) to (21, 34), 34 drops"
  expect picked(tab) == swung
  drag(tab, List.filled_by(7, i => spot(21, 34 + i)))
  expect picked(tab) == swung and supplies(tab) == "Ink 130/130, Lines 3/8"
  tab.click("Undo")
  expect picked(tab) == "Line 3 of 3: blue, (20, 1) to (20, 34), 34 drops"

  // It holds at the last place that was allowed, whether the ink runs out or the ends would meet.
  drag(tab, [spot(20, 34), spot(25, 30), spot(25, 40)])
  expect picked(tab) == "Line 3 of 3: blue, (20, 1) to (25, 30), 30 drops"
  drag(tab, [spot(20, 1), spot(25, 28), spot(25, 30)])
  expect picked(tab) == "Line 3 of 3: blue, (25, 28) to (25, 30), 3 drops"
}

test "a line that's dragged whole slides along the edge, stays under the others, and is saved" {
  set_time_limit(120s)
  tab = open_to_adjust([red((1, 1), (40, 40)), blue((40, 1), (1, 40))])
  drag(tab, [spot(10, 10), spot(15, 13)])
  moved = "Line 1 of 2: red, (1, 4) to (40, 43), 40 drops"
  expect picked(tab) == moved and read_row(tab, 22, 19).ends_with(".bbb")
  drag(tab, [spot(19, 22)])
  expect picked(tab) == "Line 2 of 2: blue, (40, 1) to (1, 40), 40 drops"
  tab.click("Next line")
  expect picked(tab) == moved
  tab.reload()
  for button in ["Adjust", "Next line"] { tab.click(button) }
  expect picked(tab) == moved and read_row(tab, 22, 19).ends_with(".bbb")
}

test "the deck, the ink and the doubts follow a drag, and a key that interrupts it abandons it" {
  set_time_limit(120s)
  tab = open_to_adjust([red((3, 1), (40, 33)), blue((39, 27), (9, 46))])
  drop(tab)
  for button in ["Keep drawing", "Previous line"] { tab.click(button) }
  for key in ["escape", "ctrl+z", "d"] {
    point(tab, spot(9, 46))
    tab.pointer_down()
    point(tab, spot(8, 48))
    expect supplies(tab) == "Ink 70/130, Lines 2/8" and headline(tab)[0] == "No doubts"
    expect read_row(tab, 48, 6) == ".....b"
    tab.press(key)
    point(tab, spot(9, 48))
    tab.pointer_up()
    expect picked(tab) == "Line 2 of 2: blue, (39, 27) to (9, 46), 31 drops"
  }

  tab.press("d")
  expect tab.texts(css(".stamp")) == ["REJECTED"]
}

test "a drag is one step of Undo, and a recoloring in the middle of it is another" {
  set_time_limit(120s)
  tab = open_to_adjust([red((5, 5), (5, 25))])
  point(tab, spot(5, 15))
  tab.pointer_down()
  point(tab, spot(7, 15))
  for key in ["b", "down"] { tab.press(key) }
  point(tab, spot(9, 15))
  tab.pointer_up()
  for (color, column) in [("blue", 9), ("blue", 5), ("red", 5)] {
    expect picked(tab) == "Line 1 of 1: {color}, ({column}, 5) to ({column}, 25), 21 drops"
    tab.click("Undo")
  }
}

test "a handle is 24 pixels across, outranks the line on top, and doesn't jump or heed a tremor" {
  set_time_limit(120s)
  pointer = each(Pointer.mouse, Pointer.finger)
  tab = open_game()
  tab.click("Freehand")
  drag(tab, [spot(20, 10), spot(30, 20), spot(40, 20)])
  tab.click("Ruler")
  rule(tab, [blue((20, 1), (20, 30))], 48)
  for button in ["Adjust", "Next line"] { tab.click(button) }
  if pointer == :finger { tab.resize(390, 800) }
  for (cell, part) in [(spot(20, 10), "Start"), (spot(40, 20), "End")] {
    (x, y) = pixel_of(tab, cell)
    for (across, down) in [(-11.5, 0.0), (11.5, 0.0), (0.0, -11.5), (0.0, 11.5)] {
      tab.click("Whole line")
      _ = swipe(tab, (x + across, y + down), (x + across + 2.0, y + down + 2.0), pointer)
      expect tab.texts(css(".parts [aria-pressed=true]")) == [part]
    }
  }

  expect read_row(tab, 20, 30).ends_with("rr")
  expect picked(tab) == "Line 1 of 2: red, (20, 10) to (40, 20), 21 drops"

  // This holds the end from the margin, and takes it two cards up.
  (x, y) = pixel_of(tab, spot(40, 20))
  _ = swipe(tab, (x + 11.0, y), (x + 11.0, pixel_of(tab, spot(40, 18)).1), pointer)
  expect picked(tab) == "Line 1 of 2: red, (20, 10) to (40, 18), 21 drops"
}

test "a second finger doesn't disturb a drag, and an interrupted touch moves nothing" {
  set_time_limit(120s)
  tab = open_to_adjust([red((5, 5), (5, 25)), blue((30, 5), (30, 25))])
  [start, end, other] = [spot(5, 15), spot(9, 15), spot(30, 15)].map(cell => pixel_of(tab, cell))
    else panic("three cells")
  tab.finger_down(css("#deck"), start.0, start.1)
  tab.finger_down(css("#deck"), other.0, other.1, finger: 2)
  tab.finger_up(finger: 2)
  tab.finger_move(css("#deck"), end.0, end.1)
  expect picked(tab) == "Line 1 of 2: red, (9, 5) to (9, 25), 21 drops"
  tab.cancel_touch()
  expect picked(tab) == "Line 1 of 2: red, (5, 5) to (5, 25), 21 drops"
}

test "a drag ends if another tab erases its line, and doesn't pass to the next" {
  set_time_limit(120s)
  (first, second) = (open_to_adjust([red((5, 5), (5, 25)), blue((30, 5), (30, 9))]), open_game())
  point(first, spot(5, 15))
  first.pointer_down()
  point(first, spot(7, 15))
  second.click("Eraser")
  drag(second, [spot(5, 15)])
  point(first, spot(9, 15))
  first.pointer_up()
  expect picked(first) == nothing_picked
  first.click("Next line")
  expect picked(first) == "Line 1 of 1: blue, (30, 5) to (30, 9), 5 drops"
}
