// What's kept from one visit to the next. Saves that can't be read are in damaged_save.tests.
import test_tabs { css }
import ../player { drag, open_game, open_job, read_row, seventy_drops, solve_first_job, stars_of }
import ../player { supplies, try_out }
import ../rules/strokes { blue, red, spot }
import ../saved_game { as_saved, open_with, stored_lines }

with test_tabs

test "each job keeps its own drawing, even after a reload" {
  tab = open_game()
  drag(tab, [spot(3, 1), spot(12, 10)])
  open_job(tab, 4)
  expect supplies(tab) == "Ink 0/150, Lines 0/8"
  drag(tab, [spot(3, 1), spot(3, 5)])
  tab.reload()
  expect supplies(tab) == "Ink 10/130, Lines 1/8" and read_row(tab, 2, 7) == ".rrrrr."
  open_job(tab, 4)
  expect supplies(tab) == "Ink 5/150, Lines 1/8"
}

test "the game can be played when nothing can be saved" {
  tab = open_game()
  tab.set_storage_full(true)
  solve_first_job(tab)
  expect supplies(tab) == "Ink 48/130, Lines 2/8"
}

test "an older save keeps its stars and lines, and has no best drawing until its Best is matched" {
  set_time_limit(120s)
  lines = seventy_drops().map(line => as_saved(line)).join(",")
  tab = open_with(`{"lines":{"rocket":[` + lines + `]},"least_ink":{"rocket":48}}`)
  open_job(tab, 1)
  expect stars_of(tab, 1) == 3 and supplies(tab) == "Ink 70/130, Lines 2/8"
  expect tab.count(css(".notice")) == 0 and tab.is_disabled("Back to best")
  expect try_out(tab) == "Restored!"
  tab.click("Clear")
  expect tab.is_disabled("Back to best")
  solve_first_job(tab)
  expect try_out(tab) == "Restored!"
  for button in ["Clear", "Back to best"] { tab.click(button) }
  expect stored_lines(tab, :rocket) == [red((3, 1), (38, 36)), blue((38, 37), (27, 48))]
}
