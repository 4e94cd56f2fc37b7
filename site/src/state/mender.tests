import test_tabs { BrowserTab, css }
import ../player { drop, open_game, open_job, red, solve_first_job, supplies }

with test_tabs

const key = "stripe-the-deck"
const message = "Your saved game couldn't be read, so this is a new one."

fn alerts(tab: BrowserTab) -> List<Text> {
  tab.texts(css("[role=alert]")).filter(text => not text.is_empty())
}

fn stars(tab: BrowserTab) -> Int { tab.count(css("[role=tab] .earned")) }

test "an open tab mends a damaged save at once, so a second tab can't wipe its game" {
  set_time_limit(120s)
  first = open_game()
  solve_first_job(first)
  drop(first)
  first.store(:local, key, "coffee")
  second = open_game()
  for tab in [first, second] { expect alerts(tab) == [] and stars(tab) == 3 }
  expect second.stored(:local, "{key}.unread") == "coffee"
  open_job(second, 2)
  player.rule(second, [red((5, 5), (14, 14))], 52)
  for tab in [first, second] { tab.reload() }
  for tab in [first, second] {
    open_job(tab, 2)
    expect supplies(tab) == "Ink 10/140, Lines 1/8"
    open_job(tab, 1)
    expect supplies(tab) == "Ink 48/130, Lines 2/8" and tab.is_visible("Best 48")
    tab.click("Clear")
    expect supplies(tab) == "Ink 0/130, Lines 0/8"
    tab.click("Back to best")
    expect supplies(tab) == "Ink 48/130, Lines 2/8"
  }
}

test "tabs that hold no game mend nothing" {
  set_time_limit(120s)
  blank = test_tabs.open_blank_tab()
  blank.store(:local, key, "coffee")
  (first, second) = (open_game(), open_game())
  expect alerts(first) == [message] and alerts(second) == [message]
  expect first.stored(:local, key) == "coffee" and first.stored(:local, "{key}.unread") is none
  player.rule(first, [red((5, 5), (14, 14))], 48)
  first.reload()
  expect supplies(first) == "Ink 10/130, Lines 1/8" and alerts(first) == []
  expect first.stored(:local, "{key}.unread") == "coffee"
}
