import test_tabs { css }
import ../player { drag, drop, open_game }
import ../rules/strokes { spot }

test "the paper has the lines in the clerk's order, with the misplaced ones marked" with test_tabs {
  tab = open_game()
  wanted = tab.texts(css(".printout .line"))

  // The clerk stacks the blue line's cards from the bottom up.
  drag(tab, [spot(38, 1), spot(3, 36)])
  tab.click("Blue")
  drag(tab, [spot(14, 37), spot(3, 48)])
  drop(tab)
  expect tab.texts(css(".printout .line")) == wanted[..36] + wanted[36..].reversed()
  expect tab.texts(css(".printout .line")) != wanted
  expect tab.texts(css(".printout .misplaced")) == wanted[36..].reversed()
  expect tab.texts(css(".stamp")) == ["REJECTED"]

  // That's also their order down the paper.
  heights = tab.bounding_boxes(css(".printout .line")).map(box => box.y)
  expect every place in 1..48 { heights[place - 1] < heights[place] }
}

test "a blank deck comes out differently on each drop" with test_tabs {
  set_time_limit(120s)
  tab = open_game()
  var papers = Set<List<Text>>()
  for _ in 0..5 {
    drop(tab)
    papers.add(tab.texts(css(".printout .line")))
    tab.click("Keep drawing")
  }

  expect papers.size == 5
}
