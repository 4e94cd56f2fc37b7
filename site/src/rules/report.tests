import ./rebuild { rebuild }
import ./slices { slice }

fn report_on(pictures: [Str]) -> Report { Report(rebuild(pictures.map(slice), 0)) }

test "a right card is shown beside the runner-up, and the last card by itself" {
  report = report_on(["rrr", ".rrr", "..rrr", "...rrr"])
  expect report.is_restored() and report.ties() == 0 and report.misplaced() == 0
  expect report.explain(1).candidates == [1, 2] and report.explain(3).candidates == [3]
  expect report.explain(1).remark == "After card 1, card 2 was the closest match."
}

test "a wrong card is shown beside the right one, unless that was already stacked" {
  report = report_on(["rrr", "...rrr", ".rrr", "..rrr"])
  expect not report.is_restored() and report.ties() == 0 and report.misplaced() == 3
  expect report.explain(1).candidates == [2, 1]
  expect report.explain(1).remark == "After card 1, card 3 looks closer than card 2."
  expect report.explain(3).remark
    == "After card 4, card 2 was the closest, but I'd already lost my way."
}

test "a tie names both cards" {
  report = report_on(["rrr", ".rrr", ".rrr"])
  expect not report.is_restored() and report.ties() == 1
  expect report.explain(1).remark
    == "After card 1, cards 2 and 3 match equally well. I had to guess."
}
