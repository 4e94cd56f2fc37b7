import test_tabs { BrowserTab, css }
import ../player { drag, drop, headline, nothing_picked, open_game, open_job, open_to_adjust }
import ../player { picked, pixel_of, read_row, refusal, supplies }
import ../rules/record
import ../rules/strokes { blue, red, spot }
import ../saved_game { store_record }

with test_tabs

const first_red = "Line 1 of 2: red, (3, 1) to (40, 33), 38 drops"
const second_blue = "Line 2 of 2: blue, (39, 27) to (9, 46), 31 drops"

fn two_lines() -> List<Stroke> { [red((3, 1), (40, 33)), blue((39, 27), (9, 46))] }

test "a press picks the top line there or none, and the buttons go round them all" {
  set_time_limit(120s)
  tab = open_to_adjust([red((5, 5), (5, 9)), blue((5, 1), (5, 20)), red((40, 30), (40, 40))])
  expect picked(tab) == nothing_picked
  drag(tab, [spot(7, 7)])
  expect picked(tab) == "Line 2 of 3: blue, (5, 1) to (5, 20), 20 drops"
  for (button, number) in [("Previous", 1), ("Previous", 3), ("Next", 1), ("Next", 2)] {
    tab.click("{button} line")
    expect picked(tab).starts_with("Line {number} of 3")
  }

  drag(tab, [spot(8, 7)])
  expect picked(tab) == nothing_picked
  tab.click("Previous line")
  expect picked(tab).starts_with("Line 3 of 3")

  // The eraser takes nothing from the margin, even beside a line.
  (x, y) = pixel_of(tab, spot(40, 35))
  tab.point_at(css("#deck"), x + 19.0, y)
  tab.pointer_down()
  tab.pointer_up()
  expect picked(tab) == nothing_picked and supplies(tab) == "Ink 36/130, Lines 3/8"
}

test "a pick lasts through a drop, and ends with a change of tool, job or drawing" {
  set_time_limit(120s)
  tab = open_to_adjust(two_lines())
  tab.click("Next line")
  drop(tab)
  expect tab.is_disabled("Next line")
  for key in ["d", "a", "escape"] { tab.press(key) }
  expect picked(tab) == first_red
  for keys in [["e", "a"], ["c", "ctrl+z"], ["ctrl+z", "ctrl+shift+z"]] {
    for key in keys { tab.press(key) }
    expect picked(tab) == nothing_picked
    tab.click("Next line")
    expect picked(tab) == first_red
  }

  for job in [2, 1] { open_job(tab, job) }
  expect picked(tab) == nothing_picked
}

test "another tab ends a pick for good by changing that drawing, but not by changing another" {
  set_time_limit(120s)
  (first, second) = (open_to_adjust(two_lines()), open_game())
  first.click("Previous line")
  open_job(second, 4)
  drag(second, [spot(5, 5), spot(5, 9)])
  expect picked(first) == second_blue
  open_job(second, 1)
  if each(false, true) { first.hide() }
  for key in ["c", "ctrl+z"] { second.press(key) }
  first.show()
  expect picked(first) == nothing_picked and supplies(first) == "Ink 69/130, Lines 2/8"
}

type Device = mouse | keyboard | finger

fn use(tab: BrowserTab, device: Device, button: Str) {
  match device {
    :mouse => tab.click(button)
    :keyboard => tab.press_in(button, "enter")
    :finger => tab.tap(button)
  }
}

// Rules a line from one cell to the other, or just presses the cell if they're the same.
fn trace_by(tab: BrowserTab, device: Device, from: Cell, to: Cell) {
  match device {
    :mouse => drag(tab, [from, to])
    :finger => drag(tab, [from, to], pointer: :finger)
    :keyboard => {
      // The marker starts from the corner each time that the deck gets the focus.
      tab.focus("Red")
      tab.focus(css("#deck"))
      walk(tab, spot(1, 1), from)
      tab.press("enter")
      walk(tab, from, to)
      if from != to { tab.press("enter") }
    }
  }
}

fn walk(tab: BrowserTab, from: Cell, to: Cell) {
  for (cells, back, forth) in [
    (to.column - from.column, "left", "right"),
    (to.card - from.card, "up", "down"),
  ] {
    key = if cells < 0 { back } else { forth }
    for _ in 0..cells.abs() / 5 { tab.press("shift+{key}") }
    for _ in 0..cells.abs() % 5 { tab.press(key) }
  }
}

test "two nudges mend a drawing, by mouse, by keyboard alone, or by touch on a phone" {
  set_time_limit(300s)
  device = each(Device.mouse, Device.keyboard, Device.finger)
  is_phone = device == :finger
  tab = open_game(size: (if is_phone { 390 } else { 1280 }, 800), has_touch_screen: is_phone)
  trace_by(tab, device, spot(3, 1), spot(40, 33))
  use(tab, device, "Blue")
  trace_by(tab, device, spot(39, 27), spot(9, 46))
  for button in ["Drop the deck", "Skip to the end", "Keep drawing", "Adjust"] {
    use(tab, device, button)
  }

  expect headline(tab)[0] == "2 doubts"
  trace_by(tab, device, spot(24, 37), spot(24, 37))
  expect picked(tab) == second_blue
  use(tab, device, "End")
  for (card, verdict, excuse) in [
    (47, "1 doubt", ""),
    (48, "No doubts", ""),
    (48, "No doubts", "The line would leave the deck."),
  ] {
    if device == :keyboard {
      tab.press_in(css("#deck"), "down")
    } else {
      use(tab, device, "Nudge down")
    }

    expect picked(tab) == "Line 2 of 2: blue, (39, 27) to (9, {card}), 31 drops"
    expect headline(tab)[0] == verdict and refusal(tab) == excuse
  }

  expect supplies(tab) == "Ink 69/130, Lines 2/8" and tab.count(css(".earned")) == 0
  use(tab, device, "Undo")
  expect picked(tab) == "Line 2 of 2: blue, (39, 27) to (9, 47), 31 drops"
  expect headline(tab)[0] == "1 doubt" and refusal(tab) == ""
  for button in ["Redo", "Drop the deck", "Skip to the end"] { use(tab, device, button) }
  expect headline(tab)[0] == "Restored!" and tab.count(css(".award .earned")) == 2

  // The clerk has the deck now.
  tab.press_in(css("#deck"), "up")
  tab.press("r")
  expect tab.is_disabled("Nudge up") and headline(tab)[0] == "Restored!"
}

test "a freehand line keeps its bend when it's moved whole, and loses it when an end is" {
  set_time_limit(120s)
  tab = open_game()
  tab.click("Freehand")
  drag(tab, [spot(5, 5), spot(15, 15), spot(5, 25)])
  for button in ["Adjust", "Next line", "Nudge right", "Nudge right", "Nudge right"] {
    tab.click(button)
  }

  bent = "Line 1 of 1: red, (8, 5) to (8, 25), 21 drops"
  expect picked(tab) == bent and read_row(tab, 15, 21) == "...............rrrrr."
  for button in ["End", "Nudge down"] { tab.click(button) }
  expect picked(tab) == "Line 1 of 1: red, (8, 5) to (8, 26), 22 drops"
  expect read_row(tab, 15, 21) == ".....rrrrr..........."
  tab.click("Undo")
  expect picked(tab) == bent and read_row(tab, 15, 21) == "...............rrrrr."
}

test "a refused nudge and a missing marker change nothing, and aren't steps of Undo" {
  set_time_limit(120s)
  tab = open_game()
  open_job(tab, 4)
  drag(tab, [spot(5, 5), spot(5, 12), spot(5, 6)])
  for button in ["Adjust", "Next line", "End", "Nudge up"] { tab.click(button) }
  expect refusal(tab) == "The line's ends would meet."
  for key in ["b", "r"] { tab.press(key) }
  expect picked(tab) == "Line 1 of 1: red, (5, 5) to (5, 6), 2 drops"
  tab.click("Undo")
  expect supplies(tab) == "Ink 0/150, Lines 0/8"
  expect picked(tab) == nothing_picked and refusal(tab) == ""
}

test "a recolored line stays under the others, and Undo keeps the pick only on the line it changes" {
  set_time_limit(120s)
  tab = open_to_adjust([red((3, 1), (3, 20)), red((5, 1), (5, 20))])
  for button in ["Next line", "Start", "Blue", "Next line"] { tab.click(button) }
  expect read_row(tab, 11, 8) == "bbrrrrr."
  expect tab.texts(css("[aria-pressed=true]")) == ["Red", "Adjust", "Whole line"]
  tab.click("Undo")
  expect picked(tab) == nothing_picked and read_row(tab, 11, 8) == "rrrrrrr."
  for button in ["Next line", "Redo"] { tab.click(button) }
  expect picked(tab) == "Line 1 of 2: blue, (3, 1) to (3, 20), 20 drops"
}

test "an adjustment never overwrites another tab's change, whether or not it was heard" {
  set_time_limit(120s)
  (first, second) = (open_to_adjust(two_lines()), open_game())
  first.click("Next line")
  if each(true, false) {
    second.click("Eraser")
    drag(second, [spot(3, 1)])
  } else {
    erased = record.forged(:rocket, two_lines()[1..])
    store_record(first, erased, is_heard: false)
    expect picked(first) == first_red
  }

  first.press_in(css("#deck"), each("down", "b"))
  expect picked(first) == nothing_picked and supplies(first) == "Ink 31/130, Lines 1/8"
  first.reload()
  for button in ["Adjust", "Next line"] { first.click(button) }
  expect picked(first) == "Line 1 of 1: blue, (39, 27) to (9, 46), 31 drops"
}

test "an arrow key nudges by one cell, even with Shift" {
  set_time_limit(120s)
  tab = open_to_adjust([red((5, 5), (14, 14))])
  drag(tab, [spot(10, 10)])
  tab.press_in(css("#deck"), "shift+right")
  expect picked(tab) == "Line 1 of 1: red, (6, 5) to (15, 14), 10 drops"
  tab.click("End")
  tab.press_in(css("#deck"), "shift+down")
  expect picked(tab) == "Line 1 of 1: red, (6, 5) to (15, 15), 11 drops"
}

test "Enter on a line's end picks the whole line, and doesn't take hold of it" {
  set_time_limit(120s)
  tab = open_to_adjust([red((1, 1), (10, 10))])
  for button in ["Next line", "End"] { tab.click(button) }
  for key in ["enter", "right"] { tab.press_in(css("#deck"), key) }
  expect picked(tab) == "Line 1 of 1: red, (2, 1) to (11, 10), 10 drops"
}
