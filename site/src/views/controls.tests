import test_tabs { css }
import ../player { drop, open_game, open_job, open_to_adjust, rule }
import ../rules/strokes { red }

with test_tabs

test "the deck, the arrows and the count of doubts fit a screen together, and stay where they are" {
  set_time_limit(120s)
  width = each(1280, 390)
  tab = open_game(has_touch_screen: width == 390)
  open_job(tab, 7)

  // This has the longest description, on the job with the longest hint.
  rule(tab, [red((20, 10), (40, 72))], 72)
  drop(tab)
  for button in ["Keep drawing", "Hint", "Adjust"] { tab.click(button) }
  tab.resize(width, 800)
  var layouts = List<List<F64>>()
  for button in ["Adjust", "Next line", "Nudge down", "Blue"] {
    tab.click(button)
    parts = ["main", "#deck", ".arrows", ".verdict h2"].map(part => tab.bounding_box(css(part)))
    tops = parts.map(part => part.y - parts[0].y)
    layouts.push(tops + [parts[1].x, parts[1].width])
    expect tab.texts(css(".verdict h2"))[0].ends_with(" doubts")

    // A phone is scrolled to its tools, and a wider screen needs no scrolling.
    top = if width == 390 { tab.bounding_box(css(".toolbar")).y } else { parts[0].y }
    expect parts[1..].all(part => top <= part.y and part.y + part.height <= top + 800.0)
  }

  expect layouts.all(layout => layout == layouts[0])
}

test "no control spills out of its group, on narrow screens too" {
  set_time_limit(120s)
  tab = open_to_adjust([red((20, 10), (40, 48))])
  for button in ["Next line", "Nudge down"] { tab.click(button) }
  for (width, height) in [(320, 568), (390, 800), (667, 375), (1024, 600), (1280, 800)] {
    tab.resize(width, height)
    expect not tab.overflows_horizontally(css("html, .controls, .controls > *"))
  }
}
