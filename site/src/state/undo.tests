// Undo and Redo, which each tab keeps for each job.
import random
import test_tabs { css }
import ../player { drag, open_game, open_job, open_to_adjust, picked, rule, supplies }
import ../rules/jobs { Job }
import ../rules/strokes { red, spot }
import ../saved_game { draw_elsewhere }

with test_tabs

test "Undo takes back a clearing, and isn't spent on an eraser that missed" {
  tab = open_game()
  expect tab.is_disabled("Undo") and tab.is_disabled("Clear")
  drag(tab, [spot(3, 1), spot(12, 10)])
  tab.click("Clear")
  tab.press("e")
  drag(tab, [spot(31, 31)])
  tab.click("Undo")
  expect supplies(tab) == "Ink 10/130, Lines 1/8"
  tab.click("Redo")
  expect supplies(tab) == "Ink 0/130, Lines 0/8"
  open_job(tab, 2)
  expect tab.is_disabled("Undo")
}

test "Undo and Redo go through every change, and a new line ends the Redo" {
  tab = open_game()
  drag(tab, [spot(3, 1), spot(3, 10)])
  drag(tab, [spot(13, 1), spot(13, 5)])
  drag(tab, [spot(23, 1), spot(23, 2)])
  tab.press("e")
  drag(tab, [spot(13, 1)])
  for (ink, lines) in [(17, 3), (15, 2), (10, 1), (0, 0)] {
    tab.press("ctrl+z")
    expect supplies(tab) == "Ink {ink}/130, Lines {lines}/8"
  }

  for (ink, lines) in [(10, 1), (15, 2), (17, 3), (12, 2)] {
    tab.press("ctrl+shift+z")
    expect supplies(tab) == "Ink {ink}/130, Lines {lines}/8"
  }

  for key in ["ctrl+z", "l"] { tab.press(key) }
  drag(tab, [spot(33, 1), spot(33, 3)])
  expect supplies(tab) == "Ink 20/130, Lines 4/8" and tab.is_disabled("Redo")
}

test "a cleared drawing can still be brought back after a look at another job" {
  tab = open_game()
  drag(tab, [spot(3, 1), spot(12, 10)])
  tab.press("c")
  open_job(tab, 2)
  open_job(tab, 1)
  tab.press("ctrl+z")
  expect supplies(tab) == "Ink 10/130, Lines 1/8"
}

test "a cleared drawing can still be brought back after another tab draws on another job" {
  tab = open_game()
  drag(tab, [spot(3, 1), spot(12, 10)])
  tab.press("c")
  draw_elsewhere(tab, :fir, red((21, 1), (21, 5)))
  tab.press("ctrl+z")
  expect supplies(tab) == "Ink 10/130, Lines 1/8"
}

test "Undo can't take back another tab's line" {
  (first, second) = (open_game(), open_game())
  drag(first, [spot(3, 1), spot(12, 10)])
  expect first.is_enabled("Undo")
  drag(second, [spot(21, 1), spot(21, 5)])
  expect first.is_disabled("Undo")
}

type Step = draw | clear | undo | redo | switch_job | other_tab_here | other_tab_there

// How many lines each version of one job's drawing has, and which version is on show.
data Versions { line_counts: List<Int> = [0], current: Int = 0 }

fn Versions.lines(self) -> Int { @line_counts[@current] }

fn Versions.change_to(edit self, lines: Int) {
  if lines == @lines() { return }
  @current += 1
  @line_counts = @line_counts[..@current] + [lines]
}

test "each job has its own Undo, which only another tab's change to that job ends" {
  set_time_limit(300s)
  tab = open_game()
  var models = [Versions {}, Versions {}], here = 0, rng = random.new(1)
  for _ in 0..80 {
    step = Step.all[rng.below(Step.all.size)]
    match step {
      :draw => {
        for key in ["enter", "down", "enter"] { tab.press_in(css("#deck"), key) }
        models[here].change_to(min(8, models[here].lines() + 1))
      }
      :clear => {
        tab.press("c")
        models[here].change_to(0)
      }
      :undo | :redo => {
        tab.press(if step == :undo { "ctrl+z" } else { "ctrl+shift+z" })
        wanted = models[here].current + (if step == :undo { -1 } else { 1 })
        models[here].current = wanted.clamp(0, models[here].line_counts.size - 1)
      }
      :switch_job => {
        here = 1 - here
        open_job(tab, here + 1)
      }
      :other_tab_here | :other_tab_there => {
        which = if step == :other_tab_here { here } else { 1 - here }
        if models[which].lines() == 8 { continue }
        draw_elsewhere(tab, Job.all[which], red((21, 1), (21, 2)))
        models[which] = Versions { line_counts: [models[which].lines() + 1] }
      }
    }

    model = models[here]
    expect supplies(tab).ends_with("Lines {model.lines()}/8")
    expect tab.is_enabled("Undo") == (model.current > 0)
    expect tab.is_enabled("Redo") == (model.current < model.line_counts.size - 1)
  }
}

test "Undo returns once another tab has put the drawing back as it was" {
  set_time_limit(120s)
  (first, second) = (open_game(), open_game())
  rule(first, [red((5, 5), (14, 14))], 48)
  rule(second, [red((20, 1), (20, 5))], 48)
  expect first.is_disabled("Undo")
  second.click("Undo")
  expect first.is_enabled("Undo")
  first.click("Undo")
  expect [supplies(first), supplies(second)] == ["Ink 0/130, Lines 0/8"; 2]
}

test "Undo goes back 1,000 steps at most, and each nudge is one" {
  set_time_limit(600s)
  tab = open_to_adjust([red((5, 5), (14, 14))])
  drag(tab, [spot(10, 10)])
  tab.focus(css("#deck"))
  for nudge in 0..1001 {
    tab.press(if nudge % 2 == 0 { "right" } else { "left" })
  }

  for _ in 0..999 { tab.press("ctrl+z") }
  expect picked(tab) == "Line 1 of 1: red, (5, 5) to (14, 14), 10 drops" and tab.is_enabled("Undo")
  tab.click("Undo")
  expect picked(tab) == "Line 1 of 1: red, (6, 5) to (15, 14), 10 drops" and tab.is_disabled("Undo")
}
