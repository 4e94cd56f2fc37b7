import test_tabs { BrowserTab, css }
import ../player { drag, drop, open_game, open_job, pixel_of }
import ../rules/jobs { Job }
import ../rules/strokes { Cell, Stroke, spot }

with test_tabs

// Whether, in a gray picture, a line across this spot has a speck that's far
// lighter than the spot is on both sides of it.
fn is_speckled(tab: BrowserTab, cell: Cell, cards: Int) -> Bool {
  scale = tab.bounding_box(css("#deck")).width / stage.width
  (left, y) = (stage.left_of(cell.column) * scale, stage.middle_of(cell.card, cards) * scale)

  // Eight samples reach from side to side, and are about a pixel apart on a phone.
  grays = List.filled_by(8, i => {
    color = tab.color_at(css("#deck"), left + (0.5 + 2.0 * F64(i)) * scale, y)
    (30 * color.r + 59 * color.g + 11 * color.b) / 100
  })

  any i in 0..grays.size {
    grays[..i].any(gray => gray < grays[i] - 80) and grays[i..].any(gray => gray < grays[i] - 80)
  }
}

// Whether each spot under the glass has a speck wholly inside it, from the top card's first column.
fn specks_under_glass(tab: BrowserTab) -> List<Bool> {
  spots = tab.bounding_boxes(css(".loupe rect"))
  var has_speck = List.filled(spots.size, false)
  if tab.count(css(".loupe .froth")) == 0 { return has_speck }
  for speck in tab.bounding_boxes(css(".loupe .froth")) {
    home = spots.find_where(box => {
      box.x <= speck.x < speck.x + speck.width <= box.x + box.width
        and box.y <= speck.y < speck.y + speck.height <= box.y + box.height
    })

    has_speck[home else panic("a speck strays from its spot")] = true
  }

  has_speck
}

test "coffee over a red line is speckled and the line is plain, on the deck and under the glass" {
  set_time_limit(120s)
  tab = open_game()
  open_job(tab, 2)
  drag(tab, [spot(29, 1), spot(29, 52)], cards: 52)
  expect is_speckled(tab, spot(29, 34), 52) and not is_speckled(tab, spot(29, 11), 52)
  expect player.read_row(tab, 11, 29, cards: 52).ends_with("r")
  drop(tab)
  tab.click("Keep drawing")
  for (card, color, has_speck) in [(34, "#6b4020", true), (11, "#d8352a", false)] {
    drag(tab, [spot(4, card + 1)], cards: 52)
    expect tab.texts(css(".held b")) == ["Card {card}"]
    expect tab.attribute(css(".held rect:nth-of-type(29)"), "fill") == color
    expect specks_under_glass(tab)[28] == has_speck
  }
}

test "on a phone, just the hidden spots are speckled, on the deck and under the glass" {
  set_time_limit(300s)
  job = Job.all[each(0..Job.all.size)]
  blank = job.blank_deck()
  tab = open_game()
  open_job(tab, job.number())

  // The card with the most edges of coffee is left bare, and the two below it are inked across.
  edges =
    blank.map(slice => List.filled_by(columns - 1, i => slice[i] != slice[i + 1]).count(it => it))
  top = 1 + (edges.find(edges.max() else 0) else 0)
  lines = job.supplies().markers.map(marker => {
    card = top + 1 + Int(marker)
    Stroke.ruled(marker, spot(1, card), spot(40, card))
  })

  player.rule(tab, lines, job.cards)
  tab.hover("Hint")
  tab.resize(360, 800)
  for card in top..top + 3 {
    shown = List.filled_by(columns, i => is_speckled(tab, spot(i + 1, card), job.cards))
    expect shown == blank[card - 1].map(it => it == :coffee)
  }

  drop(tab)
  tab.click("Keep drawing")
  drag(tab, [spot(4, top + 1)], cards: job.cards)
  cards = tab.texts(css(".loupe b")).filter_map(label => label.replace("Card ", "").to_int())
  expect cards.size == 3
  expect specks_under_glass(tab) == cards.flat_map(card => blank[card - 1].map(it => it == :coffee))
}
