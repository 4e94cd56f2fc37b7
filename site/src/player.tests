// What the page tests share: ways to act as a player, and to read the canvas.
import test_tabs { BrowserTab, css, open_blank_tab }
import ./paint/stage
import ./rules/strokes { Cell, Stroke, blue, red, spot }

pub fn open_game(size: (Int, Int) = (1280, 800), has_touch_screen: Bool = false) -> BrowserTab {
  tab = open_blank_tab()
  if has_touch_screen { tab.add_touch_screen() }
  tab.resize(size.0, size.1)
  tab.visit("/")
  tab
}

pub fn open_job(tab: BrowserTab, number: Int) { tab.click(css("[role=tab]:nth-child({number})")) }

// The middle of a cell, in pixels from the canvas's corner.
pub fn pixel_of(tab: BrowserTab, cell: Cell, cards: Int = 48) -> (F64, F64) {
  scale = tab.bounding_box(css("#deck")).width / stage.width
  ((stage.left_of(cell.column) + 7.5) * scale, stage.middle_of(cell.card, cards) * scale)
}

pub fn point(tab: BrowserTab, cell: Cell, cards: Int = 48) {
  (x, y) = pixel_of(tab, cell, cards: cards)
  tab.point_at(css("#deck"), x, y)
}

pub type Pointer = mouse | finger

pub fn press_at(tab: BrowserTab, pixel: (F64, F64), pointer: Pointer) {
  match pointer {
    :mouse => {
      tab.point_at(css("#deck"), pixel.0, pixel.1)
      tab.pointer_down()
    }
    :finger => tab.finger_down(css("#deck"), pixel.0, pixel.1)
  }
}

pub fn slide_to(tab: BrowserTab, pixel: (F64, F64), pointer: Pointer) {
  match pointer {
    :mouse => tab.point_at(css("#deck"), pixel.0, pixel.1)
    :finger => tab.finger_move(css("#deck"), pixel.0, pixel.1)
  }
}

pub fn let_go(tab: BrowserTab, pointer: Pointer) {
  match pointer {
    :mouse => tab.pointer_up()
    :finger => tab.finger_up()
  }
}

// Presses at the first cell, drags through the rest, and lets go.
pub fn drag(tab: BrowserTab, cells: [Cell], cards: Int = 48, pointer: Pointer = :mouse) {
  press_at(tab, pixel_of(tab, cells[0], cards: cards), pointer)
  for cell in cells[1..] { slide_to(tab, pixel_of(tab, cell, cards: cards), pointer) }
  let_go(tab, pointer)
}

// Picks each line's marker, and drags from its start to its end.
pub fn rule(tab: BrowserTab, lines: [Stroke], cards: Int) {
  for line in lines {
    tab.click(if line.marker == :red { "Red" } else { "Blue" })
    drag(tab, [line.path[0], line.path[line.path.size - 1]], cards: cards)
  }
}

// A new game with these lines on the first deck, and Adjust in hand.
pub fn open_to_adjust(lines: [Stroke]) -> BrowserTab {
  tab = open_game()
  rule(tab, lines, 48)
  tab.click("Adjust")
  tab
}

pub const nothing_picked = "No line is picked."

pub fn picked(tab: BrowserTab) -> Text { tab.texts(css(".picked[role=status]")).join("") }

pub fn refusal(tab: BrowserTab) -> Text { tab.texts(css(".refusal[role=status]")).join("") }

pub fn solve_first_job(tab: BrowserTab) {
  tab.click("Red")
  drag(tab, [spot(3, 1), spot(38, 36)])
  tab.click("Blue")
  drag(tab, [spot(38, 37), spot(27, 48)])
}

// A win of job 1 that earns two stars, and leaves room for a better one.
pub fn seventy_drops() -> List<Stroke> { [red((1, 1), (40, 30)), blue((40, 28), (11, 48))] }

pub fn drop(tab: BrowserTab) {
  tab.click("Drop the deck")
  tab.click("Skip to the end")
}

// Drops the deck, goes back to drawing, and gives the clerk's verdict.
pub fn try_out(tab: BrowserTab) -> Text {
  tab.click("Drop the deck")
  expect tab.is_disabled("Back to best")
  tab.click("Skip to the end")
  expect tab.is_disabled("Back to best")
  verdict = headline(tab)[0]
  tab.click("Keep drawing")
  verdict
}

pub fn headline(tab: BrowserTab) -> List<Text> { tab.texts(css(".verdict > *")) }

// What a screen reader announces.
pub fn alerts(tab: BrowserTab) -> List<Text> {
  tab.texts(css("[role=alert]")).filter(text => not text.is_empty())
}

// The stars that are filled on one job's tab, and on all of them.
pub fn stars_of(tab: BrowserTab, job: Int) -> Int {
  tab.count(css("[role=tab]:nth-child({job}) .earned"))
}

pub fn stars_in_all(tab: BrowserTab) -> Int { tab.count(css("[role=tab] .earned")) }

pub fn supplies(tab: BrowserTab) -> Text { tab.texts(css(".inkwell > span")).join(", ") }

// The first columns of a card on the canvas, counted from 1: r and b are ink, ~ is coffee, a dot is
// bare card, and ? is anything else. It reads `rise` pixels above the middle of each spot.
pub fn read_row(
  tab: BrowserTab,
  card: Int,
  columns: Int,
  cards: Int = 48,
  rise: F64 = 0.0,
) -> Text {
  var row = ""
  for column in 1..=columns {
    (x, y) = pixel_of(tab, spot(column, card), cards: cards)
    color = tab.color_at(css("#deck"), x, y - rise)
    row.add(match (color.r, color.g, color.b) {
      (200..=230, 40..=70, 30..=60) => "r"
      (20..=50, 70..=100, 170..=200) => "b"
      (95..=120, 50..=80, 20..=45) => "~"
      (225..=245, 205..=230, 160..=195) => "."
      else => "?"
    })
  }

  row
}
