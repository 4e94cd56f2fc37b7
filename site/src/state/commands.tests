import test_tabs { BrowserTab, css }
import ../player { drag, drop, headline, open_game, open_job, point, read_row, supplies }
import ../rules/strokes { spot }

with test_tabs

test "a key that interrupts a line abandons it, and leaves the others" {
  tab = open_game()
  drag(tab, [spot(3, 1), spot(12, 10)])
  for key in ["escape", "ctrl+z", "f", "d"] {
    point(tab, spot(21, 1))
    tab.pointer_down()
    point(tab, spot(21, 5))
    expect supplies(tab) == "Ink 15/130, Lines 2/8"
    tab.press(key)
    tab.pointer_up()
    expect supplies(tab) == "Ink 10/130, Lines 1/8"
  }
}

test "the drawing can't be changed by a key while the clerk has the deck" {
  tab = open_game()
  drag(tab, [spot(3, 1), spot(12, 10)])
  drop(tab)
  tab.press("ctrl+z")
  tab.press("c")
  expect supplies(tab) == "Ink 10/130, Lines 1/8"
}

test "a job can be done with the keyboard alone" {
  tab = open_game()
  tab.press_in(css("#deck"), "enter")
  for _ in 0..7 {
    tab.press("shift+right")
    tab.press("shift+down")
  }

  for key in ["enter", "b", "down", "space"] { tab.press(key) }
  for key in ["shift+left", "shift+left", "left", "shift+down", "shift+down", "shift+down"] {
    tab.press(key)
  }

  for key in ["space", "d", "d"] { tab.press(key) }
  expect supplies(tab) == "Ink 48/130, Lines 2/8" and read_row(tab, 4, 7) == ".rrrrr."
  expect headline(tab)[0] == "Restored!"
}

test "a line that isn't finished when the deck is dropped doesn't help the clerk" {
  tab = open_game()
  drag(tab, [spot(3, 1), spot(38, 36)])
  tab.press("b")
  point(tab, spot(38, 37))
  tab.pointer_down()
  point(tab, spot(27, 48))
  tab.press("d")
  tab.press("d")
  expect headline(tab)[0] == "Failed on a tie"
}

test "the arrows reach the last card of the thickest deck, and stop there" {
  tab = open_game()
  open_job(tab, 7)
  tab.press_in(css("#deck"), "enter")
  for _ in 0..15 { tab.press("shift+down") }
  tab.press("enter")
  expect supplies(tab) == "Ink 72/240, Lines 1/8"
}

test "a marker that's picked in the middle of a line colors all of it" {
  tab = open_game()
  point(tab, spot(3, 1))
  tab.pointer_down()
  point(tab, spot(3, 10))
  tab.press("b")
  tab.pointer_up()
  expect read_row(tab, 2, 6) == "bbbbb."
}

test "holding D drops the deck once" {
  tab = open_game()
  tab.key_down("d")
  for _ in 0..2 { tab.key_repeat("d") }
  tab.key_up("d")
  expect headline(tab)[0] == "Whoops!"
}

test "of all the shortcuts, only Undo and Redo go on while they're held" {
  set_time_limit(120s)
  tab = open_game()
  for column in [3, 13] { drag(tab, [spot(column, 1), spot(column, 5)]) }
  for command in all {
    keys = command.keys.replace("mod", "ctrl").split('+').list().map(key => "{key}")
    for key in keys { tab.key_down(key) }
    pressed_once = tab.screen()
    tab.key_repeat(keys[keys.size - 1])
    expect (tab.screen() != pressed_once) == (command.id is :undo | :redo)
    for key in keys.reversed() { tab.key_up(key) }
  }
}

test "B does nothing on a job with no blue marker" {
  tab = open_game()
  open_job(tab, 4)
  for key in ["e", "b"] { tab.press(key) }
  expect in_hand(tab) == ["Red", "Eraser"]
}

fn in_hand(tab: BrowserTab) -> List<Text> { tab.texts(css(".toolbar [aria-pressed=true]")) }

test "each marker's and tool's key does just what its button does" {
  set_time_limit(300s)
  job = each(1, 4)
  (by_key, by_button) = (open_game(), open_game())
  for (key, button) in [
    ("f", "Freehand"), ("e", "Eraser"), ("b", "Blue"), ("a", "Adjust"), ("r", "Red"),
    ("l", "Ruler"),
  ] {
    for tab in [by_key, by_button] { open_job(tab, job) }
    by_key.press(key)
    if by_button.is_enabled(button) { by_button.click(button) }

    // A job that has both markers shows which one was picked.
    for tab in [by_key, by_button] { open_job(tab, 2) }
    expect in_hand(by_key) == in_hand(by_button)
  }
}

test "choosing a marker swaps the eraser for the ruler, but leaves Freehand in hand" {
  tab = open_game()
  for button in ["Freehand", "Eraser", "Blue"] { tab.click(button) }
  expect in_hand(tab) == ["Blue", "Ruler"]
  for button in ["Freehand", "Red"] { tab.click(button) }
  expect in_hand(tab) == ["Red", "Freehand"]
}
