// Job 2's splash of coffee, and the wins that were saved before it was there.
import test_tabs { BrowserTab, css }
import ../player { drag, drop, headline, open_game, open_job, read_row, rule, stars_of, supplies }
import ../player { try_out }
import ../rules/strokes { Stroke, blue, ink_of, red, spot }
import ../saved_game { as_saved, open_with, stored_lines, win_elsewhere }

with test_tabs

fn open_second_job(lines: [Stroke]) -> BrowserTab {
  tab = open_game()
  open_job(tab, 2)
  rule(tab, lines, 52)
  tab.hover("Hint")
  tab
}

// Columns 23 to 30 of a card. The rim of a bubble can touch a spot's very middle.
fn near_splash(tab: BrowserTab, card: Int, cards: Int = 52) -> Text {
  read_row(tab, card, 30, cards: cards, rise: 2.0)[22..]
}

test "job 2 has a splash, which its hint tells of, and job 1 has none" {
  set_time_limit(120s)
  tab = open_second_job([])
  expect [7, 8, 9, 11, 13, 14, 15].map(card => near_splash(tab, card))
    == ["........", "...~....", "..~~~...", "..~~~...", "..~~~...", "...~....", "........"]
  tab.click("Hint")
  expect tab.texts(css(".ticket details p")) == [
    "Start from the top right. The clerk can follow a line past a small splash. "
      + "Overlap the two colors at the turn.",
  ]
  open_job(tab, 1)
  expect near_splash(tab, 11, cards: 48) == "........"
  rule(tab, [red((3, 1), (38, 36)), blue((38, 37), (27, 48))], 48)
  drop(tab)
  expect headline(tab)[0] == "Restored!" and supplies(tab) == "Ink 48/130, Lines 2/8"
}

test "the clerk follows the hinted line past the splash" {
  set_time_limit(120s)
  tab = open_second_job([red((40, 1), (1, 38)), blue((4, 35), (23, 52))])
  expect near_splash(tab, 13) == "..~~~rr."
  drop(tab)
  expect headline(tab)[0] == "Restored!" and supplies(tab) == "Ink 60/140, Lines 2/8"
  expect tab.count(css(".award .earned")) == 2
  tab.type("Place in the stack", "13")
  expect tab.texts(css(".loupe b")) == ["Card 12", "Card 13", "Card 14"]
  expect tab.texts(css(".loupe .score")) == ["1 difference", "3 differences"]

  // The splash hides three spots on each of cards 12 and 13, and one on card 14.
  expect tab.count(css(".loupe rect[fill='#6b4020']")) == 7 and tab.count(css(".loupe .froth")) == 7
}

test "a line that starts a card lower ties at the splash, until it's nudged up" {
  set_time_limit(120s)
  tab = open_second_job([red((40, 2), (1, 38)), blue((4, 35), (23, 52))])
  drop(tab)
  expect headline(tab)[0] == "Failed on a tie"
  expect tab.texts(css(".loupe b")).sorted() == ["Card 1", "Card 13", "Card 2"]
  expect tab.texts(css(".loupe .score")) == ["3 differences", "3 differences"]
  tab.click("Keep drawing")
  expect headline(tab)[0] == "1 doubt"
  for button in ["Adjust", "Next line", "Start", "Nudge up"] { tab.click(button) }
  expect headline(tab)[0] == "No doubts"
  drop(tab)
  expect headline(tab)[0] == "Restored!"
}

test "job 2 can be won for three stars in spite of the splash" {
  set_time_limit(120s)
  tab = open_second_job([blue((3, 40), (40, 3)), red((14, 52), (3, 41))])
  drop(tab)
  expect headline(tab)[0] == "Restored!" and supplies(tab) == "Ink 50/140, Lines 2/8"
  expect tab.count(css(".award .earned")) == 3
}

test "ink under the splash costs its drops, and the eraser takes it but leaves the splash" {
  set_time_limit(120s)
  tab = open_second_job([red((26, 9), (26, 13))])
  expect supplies(tab) == "Ink 5/140, Lines 1/8"
  for card in 9..=13 { expect near_splash(tab, card) == ".r~~~r.." }
  for card in [8, 14] { expect near_splash(tab, card) == "...~...." }
  tab.click("Eraser")
  drag(tab, [spot(26, 11)], cards: 52)
  tab.hover("Hint")
  expect supplies(tab) == "Ink 0/140, Lines 0/8"
  for card in 9..=13 { expect near_splash(tab, card) == "..~~~..." }
}

// Job 2 as the page without the splash saved it, after a win with these lines.
fn won_before_splash(lines: [Stroke]) -> Text {
  by_job = `{"bulb":[` + lines.map(line => as_saved(line)).join(",") + "]}"
  "\{\"lines\":{by_job},\"least_ink\":\{\"bulb\":{ink_of(lines)}},\"best_lines\":{by_job}}"
}

// Both take 60 drops, and both won before the splash. Starting on card 2 no longer does.
fn past_splash(first_card: Int) -> List<Stroke> {
  [red((40, first_card), (1, 38)), blue((4, 35), (23, 52))]
}

test "a best drawing from before the splash is still given back if it still wins" {
  set_time_limit(120s)
  tab = open_with(won_before_splash(past_splash(1)))
  open_job(tab, 2)
  for button in ["Clear", "Back to best"] { tab.click(button) }
  expect stored_lines(tab, :bulb) == past_splash(1)
  expect try_out(tab) == "Restored!"
}

test "a win that the splash spoiled keeps its stars and lines, but isn't given back as the best" {
  set_time_limit(120s)
  tab = open_with(won_before_splash(past_splash(2)))
  open_job(tab, 2)
  expect stars_of(tab, 2) == 2 and tab.is_visible("Best 60")
  expect supplies(tab) == "Ink 60/140, Lines 2/8" and tab.count(css(".notice")) == 0
  expect try_out(tab) == "Failed on a tie"
  tab.click("Clear")
  expect tab.is_disabled("Back to best")

  // A win with more ink than the Best can't stand in for it.
  rule(tab, past_splash(1) + [red((40, 1), (36, 5))], 52)
  expect try_out(tab) == "Restored!" and supplies(tab) == "Ink 65/140, Lines 3/8"
  tab.click("Clear")
  expect tab.is_disabled("Back to best") and tab.is_visible("Best 60")
  rule(tab, past_splash(1), 52)
  expect try_out(tab) == "Restored!"
  for button in ["Clear", "Back to best"] { tab.click(button) }
  expect stored_lines(tab, :bulb) == past_splash(1)
}

test "a spoiled win from a tab that's still without the splash isn't given back as the best" {
  set_time_limit(120s)
  tab = open_with(won_before_splash(past_splash(1)))
  open_job(tab, 2)
  tab.click("Clear")
  is_heard = each(true, false)
  win_elsewhere(tab, :bulb, past_splash(2), is_heard: is_heard)
  if not is_heard { tab.click("Back to best") }
  expect tab.is_disabled("Back to best") and supplies(tab) == "Ink 0/140, Lines 0/8"
}
