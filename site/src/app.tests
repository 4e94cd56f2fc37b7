import test_tabs { css }
import ./player { open_game, open_job, read_row }

with test_tabs

test "each job shows its own ticket and its own stains" {
  tab = open_game()
  expect tab.texts(css(".ticket .eyebrow")) == ["Job 1 · 48 cards · 2 markers"]

  // Only the first job has a dashed line to invite a newcomer.
  expect read_row(tab, 13, 15) == "...........?..."
  open_job(tab, 4)
  expect read_row(tab, 13, 15) == "..............."
  open_job(tab, 6)
  expect tab.texts(css(".ticket .eyebrow")) == ["Job 6 · 54 cards · 1 marker"]
  expect read_row(tab, 15, 15, cards: 54) == "....~~~~~~~~~.."
}
