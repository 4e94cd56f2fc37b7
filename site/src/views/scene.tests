import test_tabs { BrowserTab, css }
import ../player { open_game, point }
import ../rules/strokes { blue, red, spot }

with test_tabs

// Whether the canvas is white at a point of the stage.
fn is_white(tab: BrowserTab, x: F64, y: F64) -> Bool {
  scale = tab.bounding_box(css("#deck")).width / stage.width
  color = tab.color_at(css("#deck"), x * scale, y * scale)
  min(color.r, min(color.g, color.b)) > 240
}

test "with every tool, one tag points at the marker's column and another at its card" {
  set_time_limit(120s)
  tab = open_game()
  cells = [spot(1, 48), spot(18, 21), spot(40, 1)]
  for tool in ["Ruler", "Freehand", "Eraser", "Adjust"] {
    tab.click(tool)
    for aimed in cells {
      point(tab, aimed)
      for cell in cells {
        expect is_white(tab, stage.center_of(cell.column), stage.deck_top - 7.0) == (cell == aimed)
        expect is_white(tab, stage.deck_left - 9.0, stage.middle_of(cell.card, 48))
          == (cell == aimed)
      }
    }
  }
}

test "the picked line is outlined under coffee and other lines, with a handle on each end" {
  set_time_limit(120s)
  tab = open_game()
  player.open_job(tab, 2)
  player.rule(tab, [red((29, 10), (29, 45)), blue((27, 15), (27, 20))], 52)
  tab.click("Adjust")
  for is_picked in [false, true] {
    if is_picked { tab.click("Next line") }

    // Its left side passes over bare cards, under the blue line, and under the big stain.
    for card in [12, 17, 33, 42] {
      expect is_white(tab, stage.left_of(26), stage.middle_of(card, 52)) == is_picked
    }
  }

  for width in [1280, 390] {
    tab.resize(width, 800)
    for (cell, away) in [(spot(29, 10), -12.0), (spot(29, 45), 12.0)] {
      (x, y) = player.pixel_of(tab, cell, cards: 52)
      expect tab.color_at(css("#deck"), x, y + away).b > 240
    }
  }
}
