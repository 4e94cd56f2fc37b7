// Nothing that's done to a drawing may move the deck or the arrow buttons.
import random
import test_tabs { BoundingBox, BrowserTab, css }
import ../player { Pointer, drag, drop, headline, let_go, open_game, open_job, picked, pixel_of }
import ../player { point, press_at, rule, slide_to }
import ../rules/strokes { Cell, Stroke, blue, red, spot }

with test_tabs

// A game in which the clerk has sorted these lines once, and now watches.
fn open_watched(
  size: (Int, Int),
  lines: [Stroke],
  job: Int = 1,
  cards: Int = 48,
  has_touch_screen: Bool = false,
) -> BrowserTab {
  tab = open_game(size: size, has_touch_screen: has_touch_screen)
  open_job(tab, job)
  rule(tab, lines, cards)
  drop(tab)
  tab.click("Keep drawing")
  tab
}

// The page's own box gives how far it's scrolled and how long it is. The tests' browser has no
// scroll bars that take up room, but those only come and go as that length changes.
fn layout(tab: BrowserTab) -> List<BoundingBox> {
  tab.bounding_boxes(css("html, #deck, .arrows button"))
}

fn scroll_to_bottom(tab: BrowserTab) {
  tab.scroll_by(css(".speaker"), 0.0, 5000.0)
  expect tab.bounding_box(css("html")).y < 0.0
}

// Moves 2 pixels at a time, as a hand does, and expects nothing to shift under it.
fn drag_slowly(tab: BrowserTab, from: Cell, to: Cell, cards: Int = 48, pointer: Pointer = :mouse) {
  before = layout(tab)
  (left, top) = pixel_of(tab, from, cards: cards)
  (right, bottom) = pixel_of(tab, to, cards: cards)
  (across, down) = (right - left, bottom - top)

  // A finger makes eight moves in each step.
  stride = if pointer == :finger { 16.0 } else { 2.0 }
  steps = ((across * across + down * down).sqrt() / stride).ceil().to_int() else panic("too far")
  press_at(tab, (left, top), pointer)
  for step in 1..=steps {
    share = F64(step) / F64(steps)
    slide_to(tab, (left + across * share, top + down * share), pointer)
    expect layout(tab) == before
  }

  let_go(tab, pointer)
  expect layout(tab) == before
}

fn last_line(tab: BrowserTab) -> Text {
  for button in ["Adjust", "Previous line"] { tab.click(button) }
  picked(tab)
}

// Drops the deck, and gives the ink and the stars of the win.
fn award(tab: BrowserTab) -> (Text, Int) {
  drop(tab)
  expect headline(tab)[0] == "Restored!"
  (tab.texts(css(".award p")).join(""), tab.count(css(".award .earned")))
}

const winning_line = "Line 2 of 2: blue, (38, 37) to (27, 48), 12 drops"

test "a line that clears the last doubt ends where it was aimed" {
  set_time_limit(300s)
  (size, tool, is_scrolled, pointer) = each(
    ((1366, 650), "Ruler", true, Pointer.mouse),
    ((1280, 600), "Ruler", true, Pointer.mouse),
    ((1024, 690), "Ruler", true, Pointer.finger),
    ((1366, 650), "Ruler", false, Pointer.mouse),
    ((1366, 650), "Freehand", true, Pointer.mouse),
  )

  tab = open_watched(size, [red((3, 1), (38, 36))], has_touch_screen: pointer == :finger)
  expect headline(tab)[0] == "11 doubts"
  for button in ["Blue", tool] { tab.click(button) }
  if is_scrolled { scroll_to_bottom(tab) }
  expect (tab.bounding_box(css("html")).y < 0.0) == is_scrolled
  drag_slowly(tab, spot(38, 37), spot(27, 48), pointer: pointer)
  expect last_line(tab) == winning_line
  expect award(tab) == ("48 drops of ink. Fine work.", 3)
}

test "the last line of job 7's hint ends where it was aimed, with the hint open" {
  set_time_limit(300s)
  lines = [
    red((1, 3), (40, 68)), red((21, 30), (11, 72)), blue((1, 1), (40, 38)), blue((1, 36), (40, 71)),
  ]

  tab = open_watched((1280, 800), lines, job: 7, cards: 72)
  expect headline(tab)[0] == "3 doubts"
  tab.click("Hint")
  scroll_to_bottom(tab)
  drag_slowly(tab, spot(1, 50), spot(27, 72), cards: 72)
  expect last_line(tab) == "Line 5 of 5: blue, (1, 50) to (27, 72), 27 drops"
  expect award(tab) == ("216 drops of ink. Save 51 for another star.", 1)
}

test "a nudge that clears the last doubt, or brings it back, moves nothing" {
  set_time_limit(120s)
  tab = open_watched((1366, 650), [red((3, 1), (38, 36)), blue((38, 37), (27, 47))])
  expect headline(tab)[0] == "1 doubt"
  for button in ["Adjust", "Previous line", "End"] { tab.click(button) }
  if each(false, true) { tab.click("Hint") }
  scroll_to_bottom(tab)
  before = layout(tab)
  for (button, saying) in [("Nudge down", "No doubts"), ("Nudge up", "1 doubt")] {
    tab.click(button)
    expect headline(tab)[0] == saying and layout(tab) == before
  }
}

test "a handle that clears the last doubt ends where it was aimed" {
  set_time_limit(120s)
  tab = open_watched((1366, 650), [red((3, 1), (38, 36)), blue((38, 37), (31, 44))])
  expect headline(tab)[0] == "4 doubts"
  for button in ["Adjust", "Previous line", "End", "Hint"] { tab.click(button) }
  scroll_to_bottom(tab)
  drag_slowly(tab, spot(31, 44), spot(27, 48))
  expect picked(tab) == winning_line and headline(tab)[0] == "No doubts"
}

// The same boxes, from the page's top, since a test scrolls to each control that it uses.
fn layout_of_page(tab: BrowserTab) -> List<BoundingBox> {
  boxes = layout(tab)
  boxes.map(box => BoundingBox { ..box, x: box.x - boxes[0].x, y: box.y - boxes[0].y })
}

const adjustments: List<Text> = [
  "Next line", "Start", "End", "Whole line", "Nudge left", "Nudge up", "Nudge down", "Nudge right",
  "Red", "Blue", "Undo", "Redo",
]

test "in any window, no change to the drawing changes the page's length or moves what's aimed at" {
  set_time_limit(300s)
  width = each(196, 200, 240, 320, 345, 390, 768, 1024, 1366, 1920)
  var rng = random.new(u64(width))
  size = (width, 400 + rng.below(800))
  tab = open_watched(size, [red((3, 1), (38, 36)), blue((38, 37), (27, 47))])
  if rng.below(2) == 0 { tab.click("Hint") }

  // This goes through each thing that the clerk says, a refusal, and short and long descriptions.
  tab.click("Adjust")
  adjusting = layout_of_page(tab)
  for (button, saying) in [
    ("Previous line", "1 doubt"), ("End", "1 doubt"), ("Nudge down", "No doubts"),
    ("Nudge down", "No doubts"), ("Clear", "The clerk"), ("Undo", "No doubts"),
  ] {
    tab.click(button)
    expect headline(tab)[0] == saying and layout_of_page(tab) == adjusting
  }

  for _ in 0..10 {
    button = adjustments[rng.below(adjustments.size)]
    if tab.is_enabled(button) { tab.click(button) }
    expect layout_of_page(tab) == adjusting
  }

  // Long lines take the ink into three figures, and then run out of it.
  tab.click("Ruler")
  drawing = layout_of_page(tab)
  for _ in 0..3 {
    point(tab, spot(1 + rng.below(40), 1))
    tab.pointer_down()
    for card in [1 + rng.below(48), 48] {
      point(tab, spot(1 + rng.below(40), card))
      expect layout_of_page(tab) == drawing
    }

    tab.pointer_up()
    expect layout_of_page(tab) == drawing
  }
}

test "the clerk's panel holds a whole doubt, even with a touch screen's larger buttons" {
  set_time_limit(120s)
  lines = [red((3, 1), (38, 36)), blue((38, 37), (27, 47))]
  tab = open_watched((1280, 800), lines, has_touch_screen: each(false, true))
  for (width, height) in [(280, 650), (390, 800), (1000, 800), (1280, 800)] {
    tab.resize(width, height)
    (office, remark) = (tab.bounding_box(css(".office")), tab.bounding_box(css(".remark")))

    // The panel's padding is 16 pixels.
    expect remark.y + remark.height + 16.0 <= office.y + office.height
  }
}

test "a line that can't be saved moves nothing, nor does the next one that can" {
  set_time_limit(120s)
  tab = open_watched((1366, 650), [red((3, 1), (38, 36))])
  before = layout_of_page(tab)
  for is_full in [true, false] {
    tab.set_storage_full(is_full)
    drag(tab, [spot(5, 20), spot(9, 24)])
    expect tab.is_visible("Your changes couldn't be saved on this device.") == is_full
    expect layout_of_page(tab) == before
  }
}
