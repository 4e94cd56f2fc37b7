// Which drops earn stars, and how many.
import test_tabs { css }
import ../player { drag, drop, headline, open_game, solve_first_job, stars_of }
import ../rules/record { Record }
import ../rules/strokes { spot }
import ../saved_game { store_record }

with test_tabs

test "stars come with the verdict, and a worse win doesn't take them away" {
  set_time_limit(120s)
  tab = open_game()
  drop(tab)
  expect stars_of(tab, 1) == 0 and tab.count(css(".award")) == 0
  tab.click("Keep drawing")
  solve_first_job(tab)
  tab.click("Drop the deck")
  expect stars_of(tab, 1) == 0
  tab.click("Skip to the end")
  expect tab.texts(css(".award p")) == ["48 drops of ink. Fine work."]
  expect tab.count(css(".finale")) == 0
  tab.click("Keep drawing")

  // Going over the blue line again changes nothing but the ink.
  drag(tab, [spot(38, 37), spot(27, 48)])
  drop(tab)
  expect tab.texts(css(".award p")) == ["60 drops of ink. Save 8 for another star."]
  expect tab.count(css(".award .earned")) == 2
  tab.click("Keep drawing")
  drag(tab, [spot(38, 37), spot(27, 48)])
  drag(tab, [spot(38, 37), spot(27, 48)])
  drop(tab)
  expect tab.texts(css(".award p")) == ["84 drops of ink. Save 9 for another star."]
  expect tab.texts(css(".targets > *")) == ["75 drops", "52 drops", "Best 48"]
  tab.reload()
  expect stars_of(tab, 1) == 3 and tab.is_visible("Bright Idea")
}

test "a lucky guess earns no stars" {
  set_time_limit(120s)
  tab = open_game()

  // The last two cards are twins, so the clerk gets them right half of the time.
  drag(tab, [spot(3, 1), spot(38, 36)])
  tab.click("Blue")
  drag(tab, [spot(38, 37), spot(29, 46)])
  drag(tab, [spot(28, 47), spot(28, 48)])
  for _ in 0..12 {
    drop(tab)
    if tab.is_visible("1 tie, 0 cards out of place") { break }
    tab.click("Keep drawing")
  }

  expect headline(tab) == ["Failed on a tie", "1 tie, 0 cards out of place"]
  expect tab.texts(css(".stamp")) == ["REJECTED"] and stars_of(tab, 1) == 0
}

test "winning the only job that's left gives the total of the stars" {
  tab = open_game()
  var nearly_done = Record()

  // With 100 drops, jobs 2 to 7 earn 1, 2, 1, 2, 2 and 3 stars.
  for other in Job.all[1..] { nearly_done.note_win(other, record.scribble(other, 100)) }
  store_record(tab, nearly_done)
  solve_first_job(tab)
  drop(tab)
  expect tab.texts(css(".finale"))
    == ["Every deck in the building is safe! You have 14 of 21 stars."]
}
