import test_tabs { BrowserTab, css, role, wait }
import ../player { drag, drop, open_game, supplies }
import ../rules/strokes { at }

with test_tabs

// How the stars in one part of the page are drawn: ★ is filled, and ☆ is an outline.
fn stars_in(tab: BrowserTab, part: Str) -> Text {
  var shapes = ""
  for place in 1..=tab.count(css("{part} svg")) {
    shapes.add(match tab.attribute(css("{part} svg:nth-child({place})"), "fill") {
      some("currentColor") => "★"
      some("none") => "☆"
      else => "?"
    })
  }

  shapes
}

fn tip_of(tab: BrowserTab, target: Str) -> List<Text> {
  tab.hover(target)
  wait(1s)
  tab.texts(role(:tooltip))
}

test "job 1's ink bar names both limits, and its tab's outlines fill as stars are earned" {
  set_time_limit(120s)
  tab = open_game()
  expect stars_in(tab, "[role=tab]:first-child") == "☆☆☆"
  for label in ["3 stars within 52 drops", "2 stars within 75 drops"] {
    expect tip_of(tab, role(:img, label)) == [label]
  }

  drag(tab, [at(0, 0), at(39, 29)])
  tab.click("Blue")
  drag(tab, [at(39, 27), at(10, 47)])
  drop(tab)
  expect supplies(tab) == "Ink 70/130, Lines 2/8"
  expect stars_in(tab, "[role=tab]:first-child") == "★★☆" and stars_in(tab, ".award") == "★★☆"

  // The tools are off now, but a mark still answers the pointer.
  expect tip_of(tab, css(".target.lost")) == ["3 stars within 52 drops"]
}
