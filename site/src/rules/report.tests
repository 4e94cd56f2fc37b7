import ./rebuild { rebuild }
import ./slices { slice }

fn report_on(pictures: [Str]) -> Report { Report(rebuild(pictures.map(slice), 0)) }

test "a right card is shown beside the runner-up, and the last card by itself" {
  report = report_on(["rrr", ".rrr", "..rrr", "...rrr"])
  expect report.is_restored() and report.ties() == 0 and report.misplaced() == 0
  expect report.explain(1).candidates == [1, 2] and report.explain(3).candidates == [3]
  expect report.explain(1).remark == "After card 1, card 2 was the closest match."
}

test "a wrong card is shown beside the right one, unless that was already stacked" {
  report = report_on(["rrr", "...rrr", ".rrr", "..rrr"])
  expect not report.is_restored() and report.ties() == 0 and report.misplaced() == 3
  expect report.explain(1).candidates == [2, 1]
  expect report.explain(1).remark == "After card 1, card 3 looks closer than card 2."
  expect report.explain(3).remark
    == "After card 4, card 2 was the closest, but I'd already lost my way."
}

test "a tie names both cards" {
  report = report_on(["rrr", ".rrr", ".rrr"])
  expect not report.is_restored() and report.ties() == 1
  expect report.explain(1).remark
    == "After card 1, cards 2 and 3 match equally well. I had to guess."
}

test "a tie is shown beside the card that it tied with, even if the right one was left" {
  tie = report_on(["rrr", "....bbb", ".rrr", "..rrr", ".rrr"]).explain(1)
  expect tie.candidates.sorted() == [2, 4]
  expect tie.remark == "After card 1, cards 3 and 5 match equally well. I had to guess."
}

test "a doubt names the true next card and its rival" {
  expect explain_doubt(Doubt { card: 4, rival: 9, fault: :tie }).remark
    == "After card 5, cards 6 and 10 match equally well."
  expect explain_doubt(Doubt { card: 4, rival: 9, fault: :wrong_card }).remark
    == "After card 5, card 10 looks closer than card 6."
}

// With so few looks, cards often tie.
type Look = Int where 0 <= it < 7
const looks: List<Text> = ["", "rrr", ".rrr", "..rrr", "...rrb", ".bbb", "~~rr"]

test "every remark is true of the cards under the glass" (cards: List<Look>, seed: Int) {
  deck = [slice("rrr")] + cards.map(look => slice(looks[look]))
  report = Report(rebuild(deck, seed))
  for place in 1..deck.size {
    shown = report.explain(place)
    scores = shown.candidates.map(card => slices.difference(deck[shown.card], deck[card]))
    (held, numbers) = (shown.card + 1, shown.candidates.map(card => card + 1))
    finding = if scores.get(1) == scores[0] {
      "cards {numbers.sorted()[0]} and {numbers.sorted()[1]} match equally well. I had to guess"
    } else if numbers[0] == held + 1 {
      "card {held + 1} was the closest match"
    } else if numbers.get(1) == held + 1 {
      "card {numbers[0]} looks closer than card {held + 1}"
    } else {
      expect report.first_fault is some(first) and first < place
      "card {numbers[0]} was the closest, but I'd already lost my way"
    }

    expect shown.remark == "After card {held}, {finding}."
  }
}
