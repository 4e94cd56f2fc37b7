import test_tabs { BrowserTab, css }
import ../player { drag, drop, open_game, solve_first_job, supplies }
import ../rules/strokes { at }

with test_tabs

const message = "Your saved game couldn't be read, so this is a new one."

test "a damaged save is explained and set aside, and the new game is kept" {
  set_time_limit(120s)
  tab = open_game()
  solve_first_job(tab)
  drop(tab)
  tab.store(:local, "stripe-the-deck", "coffee")
  tab.reload()
  expect tab.is_visible(message) and tab.is_visible("Moon Shot")
  expect supplies(tab) == "Ink 0/130, Lines 0/8" and tab.count(css(".earned")) == 0
  drag(tab, [at(2, 0), at(11, 9)])
  tab.reload()
  expect supplies(tab) == "Ink 10/130, Lines 1/8" and not tab.is_visible(message)
  expect tab.stored(:local, "stripe-the-deck.unread") == "coffee"
}
