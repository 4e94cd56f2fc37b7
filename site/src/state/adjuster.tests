import test_tabs { BrowserTab, css }
import ../player { blue, drag, drop, nothing_picked, open_game, open_job, open_to_adjust, picked }
import ../player { red, spot, supplies }

with test_tabs

const first_red = "Line 1 of 2: red, (3, 1) to (40, 33), 38 drops"
const second_blue = "Line 2 of 2: blue, (39, 27) to (9, 46), 31 drops"

fn two_lines() -> List<Stroke> { [red((3, 1), (40, 33)), blue((39, 27), (9, 46))] }

test "a press picks the top line there or none, and the buttons go round them all" {
  set_time_limit(120s)
  tab = open_to_adjust([red((5, 5), (5, 9)), blue((5, 1), (5, 20)), red((40, 30), (40, 40))])
  expect picked(tab) == nothing_picked
  drag(tab, [spot(7, 7)])
  expect picked(tab) == "Line 2 of 3: blue, (5, 1) to (5, 20), 20 drops"
  for (button, number) in [("Previous", 1), ("Previous", 3), ("Next", 1), ("Next", 2)] {
    tab.click("{button} line")
    expect picked(tab).starts_with("Line {number} of 3")
  }

  drag(tab, [spot(8, 7)])
  expect picked(tab) == nothing_picked
  tab.click("Previous line")
  expect picked(tab).starts_with("Line 3 of 3")

  // The eraser takes nothing from the margin, even beside a line.
  (x, y) = player.pixel_of(tab, spot(40, 35))
  tab.point_at(css("#deck"), x + 19.0, y)
  tab.pointer_down()
  tab.pointer_up()
  expect picked(tab) == nothing_picked and supplies(tab) == "Ink 36/130, Lines 3/8"
}

test "a pick lasts through a drop, and ends with a change of tool, job or drawing" {
  set_time_limit(120s)
  tab = open_to_adjust(two_lines())
  tab.click("Next line")
  drop(tab)
  expect tab.is_disabled("Next line")
  for key in ["d", "a", "escape"] { tab.press(key) }
  expect picked(tab) == first_red
  for keys in [["e", "a"], ["c", "ctrl+z"], ["ctrl+z", "ctrl+shift+z"]] {
    for key in keys { tab.press(key) }
    expect picked(tab) == nothing_picked
    tab.click("Next line")
    expect picked(tab) == first_red
  }

  for job in [2, 1] { open_job(tab, job) }
  expect picked(tab) == nothing_picked
}

test "another tab ends a pick for good by changing that drawing, but not by changing another" {
  set_time_limit(120s)
  (first, second) = (open_to_adjust(two_lines()), open_game())
  first.click("Previous line")
  open_job(second, 4)
  drag(second, [spot(5, 5), spot(5, 9)])
  expect picked(first) == second_blue
  open_job(second, 1)
  for key in ["c", "ctrl+z"] { second.press(key) }
  expect picked(first) == nothing_picked and supplies(first) == "Ink 69/130, Lines 2/8"
}
