// What's kept from one visit to the next. Saves that can't be read are in damaged_save.tests.
import test_tabs { BrowserTab, css, open_blank_tab }
import ../player { alerts, drag, open_game, open_job, picked, read_row, seventy_drops }
import ../player { solve_first_job, stars_in_all, stars_of, supplies, try_out }
import ../rules/jobs { Job }
import ../rules/strokes { blue, red, spot }
import ../saved_game { as_saved, open_with, set_aside, store_text, stored_lines }

with test_tabs

test "each job keeps its own drawing, even after a reload" {
  tab = open_game()
  drag(tab, [spot(3, 1), spot(12, 10)])
  open_job(tab, 4)
  expect supplies(tab) == "Ink 0/150, Lines 0/8"
  drag(tab, [spot(3, 1), spot(3, 5)])
  tab.reload()
  expect supplies(tab) == "Ink 10/130, Lines 1/8" and read_row(tab, 2, 7) == ".rrrrr."
  open_job(tab, 4)
  expect supplies(tab) == "Ink 5/150, Lines 1/8"
}

test "the game can be played when nothing can be saved" {
  tab = open_game()
  tab.set_storage_full(true)
  solve_first_job(tab)
  expect supplies(tab) == "Ink 48/130, Lines 2/8"
}

test "an older save keeps its stars and lines, and has no best drawing until its Best is matched" {
  set_time_limit(120s)
  lines = seventy_drops().map(line => as_saved(line)).join(",")
  tab = open_with(`{"lines":{"rocket":[` + lines + `]},"least_ink":{"rocket":48}}`)
  open_job(tab, 1)
  expect stars_of(tab, 1) == 3 and supplies(tab) == "Ink 70/130, Lines 2/8"
  expect tab.count(css(".notice")) == 0 and tab.is_disabled("Back to best")
  expect try_out(tab) == "Restored!"
  tab.click("Clear")
  expect tab.is_disabled("Back to best")
  solve_first_job(tab)
  expect try_out(tab) == "Restored!"
  for button in ["Clear", "Back to best"] { tab.click(button) }
  expect stored_lines(tab, :rocket) == [red((3, 1), (38, 36)), blue((38, 37), (27, 48))]
}

fn job_on_desk(tab: BrowserTab) -> List<Text> {
  tab.texts(css("[aria-selected=true] > :first-child"))
}

test "a visit starts at the first job with no stars, or at job 1 if they all have some" {
  set_time_limit(120s)
  store_text(open_blank_tab(), `{"lines":{},"least_ink":{"rocket":48,"bulb":60,"fir":100}}`)
  tab = open_game()
  expect job_on_desk(tab) == ["Job 3"] and stars_in_all(tab) == 6
  scores = Job.all.map(job => "\"{job.name}\":100").join(",")
  store_text(tab, `{"lines":{},"least_ink":{` + scores + "}}")
  expect job_on_desk(tab) == ["Job 3"]
  tab.reload()
  expect job_on_desk(tab) == ["Job 1"] and stars_in_all(tab) == 12
}

test "a line with a gap and a misspelled job count as edits, and not as damage" {
  set_time_limit(120s)
  edited = `{"lines":{"rocket":[{"marker":"red","path":[{"column":2,"card":0},{"column":19,"card":19}]}]},"least_ink":{"rockt":48}}`
  store_text(open_blank_tab(), edited)
  tab = open_game()
  expect alerts(tab) == [] and stars_in_all(tab) == 0 and supplies(tab) == "Ink 2/130, Lines 1/8"
  for button in ["Adjust", "Next line", "Nudge right"] { tab.click(button) }
  expect picked(tab) == "Line 1 of 1: red, (4, 1) to (21, 20), 2 drops"
  for button in ["End", "Nudge down"] { tab.click(button) }
  expect picked(tab) == "Line 1 of 1: red, (4, 1) to (21, 21), 21 drops" and set_aside(tab) == []
}
