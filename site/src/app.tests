import test_tabs { css }
import ./player { open_game, open_job, read_row }

with test_tabs

test "each job shows its own ticket and its own stains" {
  tab = open_game()
  expect tab.texts(css(".ticket .eyebrow")) == ["Job 1 · 48 cards · 2 markers"]

  // Only the first job has a dashed line to invite a newcomer.
  expect read_row(tab, 14, 15) == "...........?..."
  open_job(tab, 4)
  expect read_row(tab, 14, 15) == "..............."
  open_job(tab, 6)
  expect tab.texts(css(".ticket .eyebrow")) == ["Job 6 · 54 cards · 1 marker"]
  expect read_row(tab, 16, 15, cards: 54) == "....~~~~~~~~~.."
}

test "the help opens and closes, and keeps its keys from the game" {
  tab = open_game()
  tab.click("How to play")
  expect tab.is_visible("How to stripe a deck")
  expect tab.is_visible(css(".rules b", text: "Adjust"))
  expect tab.is_visible(css(".rules b", text: "Back to best"))
  tab.press("d")
  tab.press("escape")
  expect not tab.is_visible("How to stripe a deck") and tab.is_visible("Drop the deck")
}

test "a job can be done on a phone's screen, which it fits" {
  tab = open_game()
  tab.resize(360, 800)
  player.solve_first_job(tab)
  player.drop(tab)
  expect tab.is_visible("Restored!") and not tab.overflows_horizontally(css("html"))
}

test "random clicks and keys don't break the page" {
  set_time_limit(120s)
  tab = open_game()
  tab.set_frame_rate(4)
  player.solve_first_job(tab)
  tab.run_random_steps(40)
}

test "on a phone that's held sideways, the whole deck fits the screen" {
  tab = open_game()
  tab.resize(667, 375)
  expect tab.bounding_box(css("#deck")).height < 375.0
}

test "every screen, either way up, shows the whole deck and has room beside it to scroll by" {
  set_time_limit(120s)
  tab = open_game()
  for (short, long) in [
    (320, 568), (360, 800), (430, 932), (600, 1023), (600, 1024), (1080, 1920),
  ] {
    for (width, height) in [(short, long), (long, short)] {
      tab.resize(width, height)
      deck = tab.bounding_box(css("#deck"))
      expect 300.0 <= deck.width <= F64(width) and deck.height <= F64(height)
      expect max(F64(width) - deck.width, F64(height) - deck.height) >= 100.0
      expect not tab.overflows_horizontally(css("html"))
    }
  }
}
