import test_tabs { BrowserTab, css }
import ../player { drag, drop, headline, open_game, open_job, picked, pixel_of, point, rule }
import ../player { supplies, try_out }
import ../rules/strokes { red, spot }

with test_tabs

// The cards that have a tie's dot or a wrong card's wedge beside them.
fn flagged(tab: BrowserTab) -> List<Text> {
  var found = List<Text>()
  for card in 1..=48 {
    (x, y) = pixel_of(tab, spot(40, card))
    color = tab.color_at(css("#deck"), x + 19.0, y)
    if color.r > 230 and color.a > 200 {
      found.push("{card} {if color.g > 160 { "tie" } else { "wrong" }}")
    }
  }

  found
}

fn after_one_diagonal() -> BrowserTab {
  tab = open_game()
  drag(tab, [spot(1, 1), spot(40, 48)])
  expect headline(tab)[0] == "The clerk"
  drop(tab)
  tab.click("Keep drawing")
  tab
}

test "after a drop, each pair of twins is flagged, and can be looked at" {
  set_time_limit(120s)
  tab = after_one_diagonal()
  expect headline(tab)[0] == "8 doubts"
  expect flagged(tab) == [3, 9, 15, 21, 27, 33, 39, 45].map(card => "{card} tie")
  tab.click("Next doubt")
  expect tab.is_visible("Doubt 2 of 8")
  expect tab.texts(css(".remark")) == ["After card 8, cards 9 and 10 match equally well."]
  tab.click("Previous doubt")
  tab.click("Previous doubt")
  expect tab.texts(css(".loupe b")) == ["Card 44", "Card 45", "Card 46"]
  drag(tab, [spot(6, 22)])
  expect tab.is_visible("Doubt 4 of 8")
}

test "doubts clear while a line is still being drawn, and then the drop succeeds" {
  tab = after_one_diagonal()
  tab.click("Blue")
  point(tab, spot(40, 1))
  tab.pointer_down()
  point(tab, spot(21, 23))
  expect headline(tab)[0] == "4 doubts"
  tab.pointer_up()
  drag(tab, [spot(1, 25), spot(24, 48)])
  expect headline(tab)[0] == "No doubts"
  drop(tab)
  expect headline(tab)[0] == "Restored!"
}

test "a closer card is flagged differently from a tie" {
  set_time_limit(120s)
  tab = open_game()
  drag(tab, [spot(38, 1), spot(3, 36)])
  tab.click("Blue")
  drag(tab, [spot(14, 37), spot(3, 48)])
  drop(tab)
  expect flagged(tab) == List.filled_by(12, i => "{37 + i} wrong")
  tab.click("Keep drawing")
  expect flagged(tab) == ["37 wrong"]
  expect tab.texts(css(".remark")) == ["After card 36, card 48 looks closer than card 37."]
  expect tab.texts(css(".loupe .score")) == ["10 differences", "5 differences"]
}

test "clicking a mark neither draws nor erases" {
  tab = after_one_diagonal()
  (x, y) = pixel_of(tab, spot(40, 45))
  for tool in ["Ruler", "Eraser", "Adjust"] {
    tab.click(tool)
    tab.click("Next doubt")
    tab.point_at(css("#deck"), x + 19.0, y)
    tab.pointer_down()
    tab.point_at(css("#deck"), x + 19.0, y + 9.0)
    tab.pointer_up()
    expect tab.is_visible("Doubt 8 of 8") and supplies(tab) == "Ink 48/130, Lines 1/8"
  }
}

test "two rivals that tie and both beat the next card are a tie in a drop, and then a wedge" {
  set_time_limit(120s)
  tab = open_game()
  drag(tab, [spot(3, 1), spot(40, 33)])
  tab.click("Blue")
  drag(tab, [spot(39, 27), spot(9, 46)])
  drop(tab)
  expect headline(tab)[0] == "Failed on a tie"
  expect tab.texts(css(".loupe b")).sorted() == ["Card 26", "Card 47", "Card 48"]
  expect tab.texts(css(".loupe .score")) == ["5 differences", "5 differences"]
  tab.click("Keep drawing")
  expect headline(tab)[0] == "2 doubts" and flagged(tab)[0] == "27 wrong"
  expect tab.texts(css(".loupe b")) == ["Card 26", "Card 27", "Card 47"]
  expect tab.texts(css(".loupe .score")) == ["6 differences", "5 differences"]
}

test "the clerk goes on watching a job after a look at another, but not after a reload" {
  set_time_limit(120s)
  tab = open_game()
  rule(tab, [red((3, 1), (38, 36))], 48)
  _ = try_out(tab)
  expect headline(tab)[0] == "11 doubts"
  for job in [2, 1] { open_job(tab, job) }
  expect headline(tab)[0] == "11 doubts"
  tab.reload()
  expect supplies(tab) == "Ink 36/130, Lines 1/8" and headline(tab)[1] == "Ready when you are."
  _ = try_out(tab)
  expect headline(tab)[0] == "11 doubts"
}

test "a press on a handle shows the nearest doubt, and after a drop it only inspects that card" {
  set_time_limit(120s)
  tab = after_one_diagonal()
  for button in ["Adjust", "Next line"] { tab.click(button) }
  drag(tab, [spot(40, 48)])
  expect tab.is_visible("Doubt 8 of 8") and tab.texts(css(".parts [aria-pressed=true]")) == ["End"]
  drop(tab)
  drag(tab, [spot(1, 1), spot(5, 5)])
  expect tab.value("Place in the stack") == "2"
  expect picked(tab) == "Line 1 of 1: red, (1, 1) to (40, 48), 48 drops"
  expect tab.texts(css(".parts [aria-pressed=true]")) == ["End"]
}
