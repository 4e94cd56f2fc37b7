// Two tabs share each job's drawing, and neither may lose the other's lines.
import test_tabs
import ../player { drag, open_game, point, solve_first_job, stars_of, supplies }
import ../rules/strokes { red, spot }
import ../saved_game { draw_elsewhere, stored_lines, stored_record }

with test_tabs

test "two tabs add to the same drawing" {
  (first, second) = (open_game(), open_game())
  point(first, spot(3, 1))
  first.pointer_down()
  point(first, spot(12, 10))
  drag(second, [spot(21, 1), spot(21, 5)])
  first.pointer_up()
  expect [supplies(first), supplies(second)] == ["Ink 15/130, Lines 2/8"; 2]
}

test "a tab that missed a save doesn't draw over it" {
  tab = open_game()
  draw_elsewhere(tab, :rocket, red((21, 1), (21, 5)), is_heard: false)
  drag(tab, [spot(3, 1), spot(12, 10)])
  expect supplies(tab) == "Ink 15/130, Lines 2/8"
}

test "no move loses a line that this tab hadn't shown" {
  set_time_limit(120s)
  tab = open_game()
  solve_first_job(tab)
  drag(tab, [spot(3, 41), spot(3, 45)])
  tab.click("Undo")
  unseen = red((3, 1), (7, 5))
  draw_elsewhere(tab, :rocket, unseen, is_heard: false)
  move = each("Ruler", "Eraser", "Clear", "Undo", "Redo", "Drop the deck")
  tab.click(move)
  if move is "Ruler" | "Eraser" { drag(tab, [spot(3, 1), spot(3, 5)]) }
  if move == "Drop the deck" { tab.click("Skip to the end") }
  kept = stored_record(tab).drawing(:rocket)
  expect kept.strokes.has(unseen)
  expect supplies(tab) == "Ink {kept.ink_used()}/130, Lines {kept.strokes.size}/8"

  // Nor does going back over that move.
  for _ in 0..3 { tab.press("ctrl+z") }
  expect stored_lines(tab, :rocket).has(unseen)
}

test "erasing a line in another tab during a drop wins nothing" {
  (first, second) = (open_game(), open_game())
  solve_first_job(first)
  first.click("Drop the deck")
  second.click("Eraser")
  drag(second, [spot(3, 1)])
  expect first.is_visible("Drop the deck") and stars_of(first, 1) == 0
}
