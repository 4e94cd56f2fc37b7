import ../rules/jobs { Job }

test "a point just inside a cell's corner belongs to that cell, on every deck" {
  for job in Job.all {
    for card in 0..job.cards {
      (top, bottom) = (top_of(card, job.cards), top_of(card + 1, job.cards))
      for column in 0..columns {
        expect cell_at(left_of(column) + 0.1, top + 0.1, job.cards) == Cell { column, card }
        expect cell_at(left_of(column + 1) - 0.1, bottom - 0.1, job.cards) == Cell { column, card }
      }
    }
  }
}

test "a point that's off the deck goes to the nearest cell" {
  expect cell_at(-5.0, -5.0, 52) == Cell { column: 0, card: 0 }
  expect cell_at(width + 5.0, height + 5.0, 52) == Cell { column: 39, card: 51 }
}

test "the nearer handle is taken, and the start on a tie, on every deck" {
  cards = each(Job.all).cards
  line = Stroke.ruled(:red, Cell { column: 7, card: 20 }, Cell { column: 7, card: 22 })
  (x, y) = point_of(Cell { column: 7, card: 21 }, cards)
  expect [y - 1.0, y, y + 1.0].map(it => handle_at((x + 5.0, it), 20.0, line, cards))
    == [some(:start), some(:start), some(:end)]
  expect handle_at((x + 20.0, y), 20.0, line, cards) is none
}
