import test_tabs { BrowserTab, css }
import ../player { drag, drop, headline, nothing_picked, open_game, open_job, open_to_adjust }
import ../player { picked, read_row, rule, solve_first_job, stars_of, supplies }
import ../rules/strokes { blue, ink_of, red, spot }
import ../saved_game { draw_elsewhere, open_with, store_record, store_text, stored_lines }
import ../saved_game { win_elsewhere }

with test_tabs

test "each job keeps its own drawing, even after a reload" {
  tab = open_game()
  drag(tab, [spot(3, 1), spot(12, 10)])
  open_job(tab, 4)
  expect supplies(tab) == "Ink 0/150, Lines 0/8"
  drag(tab, [spot(3, 1), spot(3, 5)])
  tab.reload()
  expect supplies(tab) == "Ink 10/130, Lines 1/8" and read_row(tab, 2, 7) == ".rrrrr."
  open_job(tab, 4)
  expect supplies(tab) == "Ink 5/150, Lines 1/8"
}

test "an edited save gets no more ink, and a damaged one gives a blank deck" {
  tab = open_game()
  greedy = record.forged(:rocket, List.filled(20, red((3, 1), (3, 72))))
  store_record(tab, greedy)
  expect supplies(tab) == "Ink 130/130, Lines 2/8"
  store_text(tab, "coffee", is_heard: false)
  tab.reload()
  expect supplies(tab) == "Ink 0/130, Lines 0/8"
}

test "the game can be played when nothing can be saved" {
  tab = open_game()
  tab.set_storage_full(true)
  solve_first_job(tab)
  expect supplies(tab) == "Ink 48/130, Lines 2/8"
}

fn seventy_drops() -> List<Stroke> { [red((1, 1), (40, 30)), blue((40, 28), (11, 48))] }

// Drops the deck, and gives the clerk's verdict.
fn try_out(tab: BrowserTab) -> Text {
  tab.click("Drop the deck")
  expect tab.is_disabled("Back to best")
  tab.click("Skip to the end")
  expect tab.is_disabled("Back to best")
  verdict = headline(tab)[0]
  tab.click("Keep drawing")
  verdict
}

test "the best drawing outlasts a loss, a worse win and a reload, until a better win" {
  set_time_limit(120s)
  tab = open_to_adjust(seventy_drops())
  expect try_out(tab) == "Restored!" and tab.is_visible("Best 70")
  for button in ["Previous line", "Red"] { tab.click(button) }
  expect headline(tab)[0] == "21 doubts" and tab.is_enabled("Back to best")
  expect try_out(tab) != "Restored!"
  for button in ["Blue", "End", "Nudge left"] { tab.click(button) }
  expect try_out(tab) == "Restored!" and supplies(tab) == "Ink 71/130, Lines 2/8"
  tab.click("Clear")
  tab.reload()
  expect tab.is_disabled("Back to best")
  open_job(tab, 1)
  tab.click("Back to best")
  expect stored_lines(tab, :rocket) == seventy_drops() and tab.is_disabled("Back to best")
  tab.click("Undo")
  expect supplies(tab) == "Ink 0/130, Lines 0/8"
  for button in ["Redo", "Adjust", "Next line", "Start", "Nudge right"] { tab.click(button) }
  expect try_out(tab) == "Restored!" and tab.is_visible("Best 69")
  for button in ["Clear", "Back to best"] { tab.click(button) }
  expect stored_lines(tab, :rocket) == [red((2, 1), (40, 30)), blue((40, 28), (11, 48))]
}

// A line as it has always been saved, written out so that a change of format would show.
fn as_saved(line: Stroke) -> Text {
  cells = line.path.map(cell => "\{\"column\":{cell.column},\"card\":{cell.card}}")
  "\{\"marker\":\"{line.marker.name}\",\"path\":[{cells.join(",")}]}"
}

test "an older save keeps its stars and lines, and has no best drawing until its Best is matched" {
  set_time_limit(120s)
  lines = seventy_drops().map(line => as_saved(line)).join(",")
  tab = open_with(`{"lines":{"rocket":[` + lines + `]},"least_ink":{"rocket":48}}`)
  open_job(tab, 1)
  expect stars_of(tab, 1) == 3 and supplies(tab) == "Ink 70/130, Lines 2/8"
  expect tab.count(css(".notice")) == 0 and tab.is_disabled("Back to best")
  expect try_out(tab) == "Restored!"
  tab.click("Clear")
  expect tab.is_disabled("Back to best")
  solve_first_job(tab)
  expect try_out(tab) == "Restored!"
  for button in ["Clear", "Back to best"] { tab.click(button) }
  expect stored_lines(tab, :rocket) == [red((3, 1), (38, 36)), blue((38, 37), (27, 48))]
}

// Job 2 as the page without the splash saved it, after a win with these lines.
fn won_before_splash(lines: [Stroke]) -> Text {
  by_job = `{"bulb":[` + lines.map(line => as_saved(line)).join(",") + "]}"
  "\{\"lines\":{by_job},\"least_ink\":\{\"bulb\":{ink_of(lines)}},\"best_lines\":{by_job}}"
}

// Both take 60 drops, and both won before the splash. Starting on card 2 no longer does.
fn past_splash(first_card: Int) -> List<Stroke> {
  [red((40, first_card), (1, 38)), blue((4, 35), (23, 52))]
}

test "a best drawing from before the splash is still given back if it still wins" {
  set_time_limit(120s)
  tab = open_with(won_before_splash(past_splash(1)))
  open_job(tab, 2)
  for button in ["Clear", "Back to best"] { tab.click(button) }
  expect stored_lines(tab, :bulb) == past_splash(1)
  expect try_out(tab) == "Restored!"
}

test "a win that the splash spoiled keeps its stars and lines, but isn't given back as the best" {
  set_time_limit(120s)
  tab = open_with(won_before_splash(past_splash(2)))
  open_job(tab, 2)
  expect stars_of(tab, 2) == 2 and tab.is_visible("Best 60")
  expect supplies(tab) == "Ink 60/140, Lines 2/8" and tab.count(css(".notice")) == 0
  expect try_out(tab) == "Failed on a tie"
  tab.click("Clear")
  expect tab.is_disabled("Back to best")

  // A win with more ink than the Best can't stand in for it.
  rule(tab, past_splash(1) + [red((40, 1), (36, 5))], 52)
  expect try_out(tab) == "Restored!" and supplies(tab) == "Ink 65/140, Lines 3/8"
  tab.click("Clear")
  expect tab.is_disabled("Back to best") and tab.is_visible("Best 60")
  rule(tab, past_splash(1), 52)
  expect try_out(tab) == "Restored!"
  for button in ["Clear", "Back to best"] { tab.click(button) }
  expect stored_lines(tab, :bulb) == past_splash(1)
}

test "nor is a spoiled win from a tab that's still running the page without the splash" {
  set_time_limit(120s)
  tab = open_with(won_before_splash(past_splash(1)))
  open_job(tab, 2)
  tab.click("Clear")
  is_heard = each(true, false)
  win_elsewhere(tab, :bulb, past_splash(2), is_heard: is_heard)
  if not is_heard { tab.click("Back to best") }
  expect tab.is_disabled("Back to best") and supplies(tab) == "Ink 0/140, Lines 0/8"
}

test "Back to best, and undoing it, end the pick even if just that line changes" {
  set_time_limit(120s)
  tab = open_to_adjust(seventy_drops())
  _ = try_out(tab)
  for button in ["Next line", "Nudge down", "Back to best"] { tab.click(button) }
  expect picked(tab) == nothing_picked
  for button in ["Next line", "Undo"] { tab.click(button) }
  expect picked(tab) == nothing_picked and stored_lines(tab, :rocket)[0] == red((1, 2), (40, 31))
}

test "leaving during a drop keeps no best drawing" {
  tab = open_to_adjust(seventy_drops())
  tab.click("Drop the deck")
  for job in [2, 1] { open_job(tab, job) }
  tab.click("Clear")
  expect tab.is_disabled("Back to best")
}

test "a tab that missed a better win neither replaces it nor goes back to its own" {
  set_time_limit(120s)
  tab = open_to_adjust(seventy_drops())
  _ = try_out(tab)
  is_dropped_again = each(true, false)
  if not is_dropped_again { tab.click("Clear") }
  better = jobs.solution(:rocket)
  win_elsewhere(tab, :rocket, better, is_heard: false)
  if is_dropped_again { expect try_out(tab) == "Restored!" }
  tab.click("Back to best")
  expect stored_lines(tab, :rocket) == better and tab.is_visible("Best 48")
}

test "a line that this tab hadn't shown isn't lost to Back to best, or kept with a win" {
  set_time_limit(120s)
  tab = open_to_adjust(seventy_drops())
  unseen = red((20, 1), (20, 5))
  draw_elsewhere(tab, :rocket, unseen, is_heard: false)
  drop(tab)
  expect stored_lines(tab, :rocket) == seventy_drops() + [unseen]
  draw_elsewhere(tab, :rocket, unseen, is_heard: false)
  tab.click("Back to best")
  expect stored_lines(tab, :rocket) == seventy_drops() + [unseen, unseen]
  tab.click("Back to best")
  expect stored_lines(tab, :rocket) == seventy_drops() and tab.is_visible("Best 70")
}
