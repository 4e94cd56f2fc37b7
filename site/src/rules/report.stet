// What the clerk has to say about his work. He counts cards from 1, as people do.
import ./rebuild { Rebuilt, gap }
import ./verdict { Doubt, Fault }

pub data Report { rebuilt: Rebuilt, first_fault: Int?, faults: List<Fault?> }

// Some candidates to follow `card`, and what the clerk makes of them.
pub data Comparison { card: Int, candidates: List<Int>, fault: Fault?, remark: Text }

pub fn Report.new(take rebuilt: Rebuilt) -> Report {
  var faults: List<Fault?> = [none]
  for place in 1..rebuilt.order.size { faults.push(verdict.fault_at(rebuilt, place)) }
  Report { first_fault: verdict.first_fault(rebuilt), faults, rebuilt }
}

pub fn Report.is_restored(self) -> Bool { @first_fault is none }
pub fn Report.ties(self) -> Int { @faults.count(fault => fault == :tie) }

pub fn Report.misplaced(self) -> Int {
  var count = 0
  for place, card in @rebuilt.order {
    if card != place { count += 1 }
  }

  count
}

// The card that he took for this place, and then the one that's most worth seeing beside it.
pub fn Report.explain(self, place: Int) -> Comparison {
  require 1 <= place < @rebuilt.order.size

  (card, taken) = (@rebuilt.order[place - 1], @rebuilt.order[place])
  floor = @rebuilt.order[place + 1..]
  runner_up = floor.min_by(other => (gap(@rebuilt.deck, card, other), other))
  (rival, finding): (Int?, Text) = if @rebuilt.tied_with(place) is some(tied) {
    (tied, "{equally_good(taken, tied)}. I had to guess")
  } else if taken == card + 1 {
    (runner_up, "card {taken + 1} was the closest match")
  } else if floor.has(card + 1) {
    (card + 1, closer_than(taken, card + 1))
  } else {
    (runner_up, "card {taken + 1} was the closest, but I'd already lost my way")
  }

  var candidates: List<Int> = [taken]
  if rival is some(second) { candidates.push(second) }
  Comparison {
    card,
    candidates,
    fault: @faults[place],
    remark: "After card {card + 1}, {finding}.",
  }
}

pub fn explain_doubt(doubt: Doubt) -> Comparison {
  finding = match doubt.fault {
    :tie => equally_good(doubt.rival, doubt.card + 1)
    :wrong_card => closer_than(doubt.rival, doubt.card + 1)
  }

  Comparison {
    card: doubt.card,
    candidates: [doubt.card + 1, doubt.rival],
    fault: doubt.fault,
    remark: "After card {doubt.card + 1}, {finding}.",
  }
}

fn equally_good(a: Int, b: Int) -> Text {
  "cards {min(a, b) + 1} and {max(a, b) + 1} match equally well"
}

fn closer_than(rival: Int, next: Int) -> Text {
  "card {rival + 1} looks closer than card {next + 1}"
}
