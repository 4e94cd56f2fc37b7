import test_tabs { css, wait }
import ../player {
  drag, drop, open_game, open_job, point, read_row, solve_first_job, supplies, headline,
}
import ../rules/strokes { spot }

with test_tabs

test "a good drawing is restored, and leads to the next job" {
  tab = open_game()
  solve_first_job(tab)
  drop(tab)
  expect headline(tab) == ["Restored!", "0 ties, 0 cards out of place"]
  expect tab.texts(css(".stamp")) == ["APPROVED"]

  // The first blue card lies right under the last red one, and the next is a column to the left.
  tab.type("Place in the stack", "37")
  expect tab.texts(css(".loupe b")) == ["Card 36", "Card 37", "Card 38"]
  expect tab.texts(css(".loupe .score")) == ["5 differences", "6 differences"]
  expect tab.count(css(".loupe circle")) == 11
  expect tab.count(css(".loupe rect[fill='#d8352a']")) == 5
  expect tab.count(css(".loupe rect[fill='#2356b8']")) == 10
  tab.click("Next job")
  expect tab.is_visible("Bright Idea") and supplies(tab) == "Ink 0/140, Lines 0/8"
}

test "one diagonal fails on a tie" {
  tab = open_game()
  drag(tab, [spot(1, 1), spot(40, 48)])
  drop(tab)

  // The 48 cards share 40 columns, so eight have a twin. The first twins are both in column 2.
  expect headline(tab)[0] == "Failed on a tie"
  expect tab.texts(css(".remark"))
    == ["After card 2, cards 3 and 4 match equally well. I had to guess."]
  expect headline(tab)[1].starts_with("8 ties") and not tab.is_visible("Next job")
}

test "the canvas shows the clerk's order, and then the true one again" {
  tab = open_game()

  // The blue line runs toward the end of the red one, so the clerk stacks it from the bottom up.
  drag(tab, [spot(38, 1), spot(3, 36)])
  tab.click("Blue")
  drag(tab, [spot(14, 37), spot(3, 48)])
  drop(tab)
  expect headline(tab) == ["Out of order", "0 ties, 12 cards out of place"]
  expect tab.texts(css(".remark")) == ["After card 36, card 48 looks closer than card 37."]
  expect read_row(tab, 39, 15) == "..bbbbb........"
  tab.click("Keep drawing")
  expect read_row(tab, 39, 15) == ".........bbbbb."
}

test "pressing a rebuilt deck inspects it, and draws nothing" {
  tab = open_game()
  solve_first_job(tab)
  drop(tab)
  drag(tab, [spot(6, 21), spot(16, 31)])
  expect tab.texts(css(".remark")) == ["After card 20, card 21 was the closest match."]
  drag(tab, [spot(6, 1)])
  expect tab.texts(css(".remark")) == ["After card 1, card 2 was the closest match."]
  expect supplies(tab) == "Ink 48/130, Lines 2/8" and tab.is_disabled("Eraser")
}

test "the drop plays out by itself, and gives no verdict until it's over" {
  set_time_limit(120s)
  tab = open_game()
  tab.set_frame_rate(10)
  solve_first_job(tab)
  tab.double_click("Drop the deck")
  expect headline(tab)[0] == "Whoops!"
  wait(4s)
  expect headline(tab)[0] == "Sorting…" and not tab.is_visible("Next job")
  expect read_row(tab, 2, 7) == ".rrrrr."
  wait(5s)
  expect headline(tab)[0] == "Restored!" and tab.is_visible("Next job")
}

test "opening another job in the middle of a drop ends the drop" {
  tab = open_game()
  tab.set_frame_rate(10)
  open_job(tab, 7)
  tab.click("Drop the deck")
  wait(2s)
  open_job(tab, 1)
  wait(20s)
  expect headline(tab)[0] == "The clerk" and read_row(tab, 48, 3) == "..."
}

test "someone who asks for less motion gets the verdict at once" {
  tab = open_game()
  tab.set_reduced_motion(true)
  tab.click("Drop the deck")

  // With no lines, every choice but the last is a tie.
  expect headline(tab)[1].starts_with("46 ties")
}

test "the verdict names the first fault, and still counts the ties after it" {
  tab = open_game()

  // Cards 37 and 38 are twins, which the clerk comes to last.
  drag(tab, [spot(38, 1), spot(3, 36)])
  tab.click("Blue")
  drag(tab, [spot(13, 37), spot(13, 38)])
  drag(tab, [spot(12, 39), spot(3, 48)])
  drop(tab)
  expect headline(tab) == ["Out of order", "1 tie, 12 cards out of place"]
}

test "the cards under the glass are outlined where the clerk stacked them" {
  set_time_limit(120s)
  tab = open_game()
  drag(tab, [spot(38, 1), spot(3, 36)])
  tab.click("Blue")
  drag(tab, [spot(14, 37), spot(3, 48)])
  drop(tab)
  tab.type("Place in the stack", "39")
  expect tab.texts(css(".loupe b")) == ["Card 47", "Card 46", "Card 45"]

  // Cards 46 and 45 lie 39th and 40th, so there's a line under 38, 39 and 40 cards.
  var lines = List<Int>()
  for cards_above in 36..48 {
    (x, upper) = player.pixel_of(tab, spot(31, cards_above))
    (_, lower) = player.pixel_of(tab, spot(31, cards_above + 1))
    if tab.color_at(css("#deck"), x, (upper + lower) / 2.0).r < 60 { lines.push(cards_above) }
  }

  expect lines == [38, 39, 40]
}

test "the slider reaches the bottom of the thickest deck by keyboard" {
  tab = open_game()
  open_job(tab, 7)
  drop(tab)
  tab.press_in("Place in the stack", "end")

  // Only the last card has no rival beside it.
  expect tab.value("Place in the stack") == "72" and tab.count(css(".loupe .score")) == 1
}
