// Which drawing a job keeps as its best, and what Back to best does with it.
import random
import test_tabs { css }
import ../player { drag, drop, headline, nothing_picked, open_game, open_job, open_to_adjust }
import ../player { picked, seventy_drops, supplies, try_out }
import ../rules/deck
import ../rules/jobs { Job }
import ../rules/strokes { Cell, Stroke, blue, ink_of, red }
import ../rules/verdict
import ../saved_game { draw_elsewhere, stored_lines, stored_record, win_elsewhere }

with test_tabs

test "the best drawing outlasts a loss, a worse win and a reload, until a better win" {
  set_time_limit(120s)
  tab = open_to_adjust(seventy_drops())
  expect try_out(tab) == "Restored!" and tab.is_visible("Best 70")
  for button in ["Previous line", "Red"] { tab.click(button) }
  expect headline(tab)[0] == "21 doubts" and tab.is_enabled("Back to best")
  expect try_out(tab) != "Restored!"
  for button in ["Blue", "End", "Nudge left"] { tab.click(button) }
  expect try_out(tab) == "Restored!" and supplies(tab) == "Ink 71/130, Lines 2/8"
  tab.click("Clear")
  tab.reload()
  expect tab.is_disabled("Back to best")
  open_job(tab, 1)
  tab.click("Back to best")
  expect stored_lines(tab, :rocket) == seventy_drops() and tab.is_disabled("Back to best")
  tab.click("Undo")
  expect supplies(tab) == "Ink 0/130, Lines 0/8"
  for button in ["Redo", "Adjust", "Next line", "Start", "Nudge right"] { tab.click(button) }
  expect try_out(tab) == "Restored!" and tab.is_visible("Best 69")
  for button in ["Clear", "Back to best"] { tab.click(button) }
  expect stored_lines(tab, :rocket) == [red((2, 1), (40, 30)), blue((40, 28), (11, 48))]
}

test "Back to best, and undoing it, end the pick even if just that line changes" {
  set_time_limit(120s)
  tab = open_to_adjust(seventy_drops())
  _ = try_out(tab)
  for button in ["Next line", "Nudge down", "Back to best"] { tab.click(button) }
  expect picked(tab) == nothing_picked
  for button in ["Next line", "Undo"] { tab.click(button) }
  expect picked(tab) == nothing_picked and stored_lines(tab, :rocket)[0] == red((1, 2), (40, 31))
}

test "leaving during a drop keeps no best drawing" {
  tab = open_to_adjust(seventy_drops())
  tab.click("Drop the deck")
  for job in [2, 1] { open_job(tab, job) }
  tab.click("Clear")
  expect tab.is_disabled("Back to best")
}

test "a tab that missed a better win neither replaces it nor goes back to its own" {
  set_time_limit(120s)
  tab = open_to_adjust(seventy_drops())
  _ = try_out(tab)
  is_dropped_again = each(true, false)
  if not is_dropped_again { tab.click("Clear") }
  better = jobs.solution(:rocket)
  win_elsewhere(tab, :rocket, better, is_heard: false)
  if is_dropped_again { expect try_out(tab) == "Restored!" }
  tab.click("Back to best")
  expect stored_lines(tab, :rocket) == better and tab.is_visible("Best 48")
}

test "a line that this tab hadn't shown isn't lost to Back to best, or kept with a win" {
  set_time_limit(120s)
  tab = open_to_adjust(seventy_drops())
  unseen = red((20, 1), (20, 5))
  draw_elsewhere(tab, :rocket, unseen, is_heard: false)
  drop(tab)
  expect stored_lines(tab, :rocket) == seventy_drops() + [unseen]
  draw_elsewhere(tab, :rocket, unseen, is_heard: false)
  tab.click("Back to best")
  expect stored_lines(tab, :rocket) == seventy_drops() + [unseen, unseen]
  tab.click("Back to best")
  expect stored_lines(tab, :rocket) == seventy_drops() and tab.is_visible("Best 70")
}

type Play = next_line | nudge | recolor | drag_end | undo | back_to_best | drop | other_tab

test "as two tabs adjust and drop at random, only picked lines change, and the best always wins" {
  set_time_limit(600s)
  lines = seventy_drops()
  tabs = [open_to_adjust(lines), open_game()]
  tabs[1].click("Adjust")
  var rng = random.new(1), here = 0, best: List<Stroke>? = none, wins = 0
  for _ in 0..90 {
    tab = tabs[here]
    if picked(tab) == nothing_picked { tab.click("Next line") }
    index = if picked(tab).starts_with("Line 1") { 0 } else { 1 }
    before = stored_lines(tab, :rocket)
    play = if best is none { Play.drop } else { Play.all[rng.below(Play.all.size)] }
    match play {
      :next_line => tab.click("Next line")
      :nudge => {
        tab.click(["Start", "End", "Whole line"][rng.below(3)])
        tab.press_in(css("#deck"), ["left", "right", "up", "down"][rng.below(4)])
      }
      :recolor => tab.press(["r", "b"][rng.below(2)])
      :drag_end => {
        end = before[index].end()
        drag(tab, [end, Cell { ..end, column: min(39, end.column + 1) }])
      }
      :undo => tab.press("ctrl+z")
      :back_to_best => if tab.is_enabled("Back to best") { tab.click("Back to best") }
      :drop => {
        drop(tab)
        if headline(tab)[0] == "Restored!" and ink_of(before) <= ink_of(best else before) {
          best = before
          wins += 1
        }

        tab.click("Keep drawing")
      }
      :other_tab => here = 1 - here
    }

    saved = stored_record(tab)
    after = saved.drawing(:rocket).strokes
    if play is :nudge | :recolor | :drag_end { expect after[1 - index] == before[1 - index] }
    if play == :back_to_best { expect after == best }
    if after != before { expect picked(tabs[1 - here]) == nothing_picked }

    if after.size < 2 { tab.press("ctrl+shift+z") }
    kept = saved.best_drawing(:rocket) else panic("the first drop wins")
    expect kept.strokes == best and saved.best_ink(:rocket) == kept.ink_used()
    expect verdict.doubts(deck.marked(Job.rocket.blank_deck(), kept.strokes)) == []
  }

  expect wins > 2 and best != lines
}
